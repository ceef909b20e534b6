#!/usr/bin/env python3
"""Has the built program plan a crowded show, and checks what it wrote without any of its code.

The flight files are read by their documented format, and played by the Bézier formula. The show is
planned once in the open, and once in an area that its pictures touch.
"""
import io
import itertools
import math
import random
import struct
import zlib

from shows import accepted, plan

DRONES, SEPARATION, SPEED, CLIMB, DESCENT = 300, 1500, 9000, 6000, 5000
HOLD = 32
DARK = (0, 0, 0)
ORANGE, GREEN, BLUE = (255, 128, 0), (0, 255, 0), (0, 0, 255)

# The fence is listed clockwise, and the second picture's right edge is on its slanted side.
FENCE = [(-27000, -27000), (-27000, 27000), (28400, 27000), (46400, -27000)]
CEILING, FLOOR = 39400, 3001


def pictures(has_area):
    """Two sheets that need detours, a block with no room at all, and a scatter with many spares."""
    rng = random.Random(7)
    lift = FLOOR if has_area else 0
    block = list(itertools.product(range(7), range(6), range(7)))
    return [
        {(x * 1600, 0, 9000 + z * 1600): ORANGE for x in range(15) for z in range(20)},
        {(x * 1600 - 9000, 0, 15000 + z * 1600): GREEN for x in range(30) for z in range(9)},
        {(x * 1500, y * 1500, 12000 + z * 1500): BLUE for x, y, z in block},
        {(x * 3001, y * 3001, lift + z * 3001): ORANGE for x, y, z in rng.sample(block, 40)},
    ]


def show_text(has_area):
    lines = [f"drones {DRONES}", f"separation {SEPARATION / 1000}", f"speed {SPEED / 1000}"]
    lines += [f"climb {CLIMB / 1000}", f"descent {DESCENT / 1000}"]
    if has_area:
        lines.append("fence " + " ".join(f"{x / 1000} {y / 1000}" for x, y in FENCE))
        lines += [f"ceiling {CEILING / 1000}", f"floor {FLOOR / 1000}"]
    for number, picture in enumerate(pictures(has_area), 1):
        lines += [f"picture p{number}", f"hold {HOLD // 32}"]
        for (x, y, z), color in picture.items():
            lines.append(f"point {x / 1000} {y / 1000} {z / 1000} #{bytes(color).hex()}")
    return "\n".join(lines)


def bezier(p, done, ticks):
    left = ticks - done
    total = left**3 * p[0] + 3 * left * done * (left * p[1] + done * p[2]) + done**3 * p[3]
    return (2 * total + ticks**3) // (2 * ticks**3)


def read_flight(drone):
    """Returns a drone's transition times, its place on each tick, and its fades."""
    with open(f"out/flights/drone-{drone:04}.flight", "rb") as file:
        data = file.read()
    assert len(data) < 2048
    assert data[:4] == b"FLF1" and data[-4:] == struct.pack("<I", zlib.crc32(data[:-4]))
    stream = io.BytesIO(data[4:-4])

    def number():
        byte = stream.read(1)[0]
        return byte if byte < 128 else byte - 128 + 128 * number()

    def point(last):
        return tuple(was + (n >> 1 ^ -(n & 1)) for was, n in zip(last, [number() for _ in last]))

    assert number() == drone
    transitions = [number() for _ in range(number())]
    path = [point((0, 0, 0))]
    for _ in range(number()):
        code = number()
        if code > 8:
            path += [path[-1]] * (code - 8)
            continue
        controls = [path[-1]]
        for _ in range(3):
            controls.append(point(controls[-1]))
        axes = list(zip(*controls))
        path += [tuple(bezier(p, t + 1, 2**code) for p in axes) for t in range(2**code)]

    fades = [(number(), tuple(stream.read(3))) for _ in range(number())]
    assert stream.read() == b""
    return transitions, path, fades


def steady_colors(fades):
    """Returns the color on each tick, or None while it's changing."""
    colors = [DARK]
    for ticks, color in fades:
        colors += [color if color == colors[-1] else None] * (ticks - 1) + [color]
    return colors


def distance_squared(a, b):
    return (a[0] - b[0]) ** 2 + (a[1] - b[1]) ** 2 + (a[2] - b[2]) ** 2


def check_separation(places):
    ordered = sorted(places)
    for index, a in enumerate(ordered):
        for b in ordered[index + 1:]:
            if b[0] - a[0] >= SEPARATION:
                break
            if abs(b[2] - a[2]) < SEPARATION:
                assert distance_squared(a, b) >= SEPARATION**2, (a, b)


def check_speed(path):
    for a, b in zip(path, path[1:]):
        assert distance_squared(a, b) * 32**2 <= SPEED**2, (a, b)
        assert -DESCENT <= (b[2] - a[2]) * 32 <= CLIMB and b[2] >= 0, (a, b)


def check_area(paths, report):
    pads = {path[0][:2] for path in paths}
    places = {place for path in paths for place in path}
    for x, y, z in places:
        assert z <= CEILING and (z >= FLOOR or (x, y) in pads), (x, y, z)

    gaps = []
    for (ax, ay), (bx, by) in zip(FENCE, FENCE[1:] + FENCE[:1]):
        least = min((by - ay) * (x - ax) - (bx - ax) * (y - ay) for x, y, _ in places)
        assert least >= 0, (ax, ay)
        gaps.append(math.isqrt(least**2 // ((bx - ax) ** 2 + (by - ay) ** 2)))

    highest, nearest = max(z for _, _, z in places) / 1000, min(gaps) / 1000
    assert report.endswith(f"area: highest {highest:.3f} m, nearest to the fence {nearest:.3f} m\n")


def check_show(has_area):
    report = accepted(plan(show_text(has_area)))
    assert all(word in report for word in ["delayed", "detoured", "swells"]), report

    timings, paths, fades = zip(*[read_flight(drone + 1) for drone in range(DRONES)])
    colors = [steady_colors(each) for each in fades]
    ticks = sum(timings[0]) + HOLD * len(pictures(has_area)) + 1
    assert all(len(each) == ticks for each in paths) and f"{ticks} ticks checked" in report
    for path in paths:
        check_speed(path)
    for places in zip(*paths):
        check_separation(places)
    if has_area:
        check_area(paths, report)

    departure = 0
    for flown, picture in zip(timings[0], pictures(has_area)):
        for tick in range(departure + flown, departure + flown + HOLD + 1):
            lit = [(path[tick], c[tick]) for path, c in zip(paths, colors) if c[tick] != DARK]
            assert sorted(lit) == sorted(picture.items()), tick
        departure += flown + HOLD


check_show(has_area=False)
check_show(has_area=True)
