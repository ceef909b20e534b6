#!/usr/bin/env python3
"""Checks that the flights of long, crowded shows still fit in a few kilobytes."""
import itertools
import random

from shows import accepted, flight_files, plan, settings, sheet

# Sheets and blocks with little or no room: a width, a depth, a height and a spacing in meters.
SHAPES = [(15, 1, 20, 1.6), (30, 1, 9, 1.6), (7, 6, 7, 1.5), (20, 1, 15, 1.55), (10, 3, 10, 1.7)]


def show_text(drones, pictures, timing):
    lines = [f"drones {drones}", "separation 1.5", "speed 8", "climb 5", "descent 4"]
    for index in range(pictures):
        width, depth, height, spacing = SHAPES[index % len(SHAPES)]
        left, bottom = index % 3 * 4 - width * spacing / 2, 9 + index % 4 * 3
        lines += [f"picture p{index}", *timing]
        cells = itertools.product(range(height), range(depth), range(width))
        for z, y, x in itertools.islice(cells, drones):
            at = f"{left + x * spacing:.3f} {y * spacing:.3f} {bottom + z * spacing:.3f}"
            lines.append(f"point {at} #ff{index:02x}{x:02x}")
    return "\n".join(lines)


def flight_sizes():
    return [file.stat().st_size for file in flight_files()]


def check_sizes(name, show, minutes, largest, average):
    report = accepted(plan(show))
    assert "delayed" in report and "detoured" in report, report
    assert int(report.split(" ticks checked")[0].split()[-1]) >= minutes * 60 * 32, report

    sizes = flight_sizes()
    assert f"largest flight {max(sizes)} bytes" in report, report
    assert max(sizes) <= largest, f"{name}: the largest flight has {max(sizes)} bytes"
    assert sum(sizes) <= average * len(sizes), f"{name}: they average {sum(sizes) // len(sizes)}"


def check_alternating(first, second, hold):
    show = settings(300) + f"{first}hold {hold}\n{second}hold {hold}\n" * 15
    assert plan(show).is_accepted, first + second
    largest = max(flight_sizes())
    assert largest <= 4096, f"{first}{second}the largest flight has {largest} bytes"


# 4 KB is the rule. Each average is up to 5% above today's, so that smaller growth is noticed too.
check_sizes("busy", show_text(300, 30, ["hold 22"]), minutes=15, largest=4096, average=2880)
check_sizes("slow", show_text(48, 3, ["fly 600"]), minutes=30, largest=4096, average=2630)

# Here the pictures reach the ceiling and the floor.
AREA = "fence -27 -27 34 -27 34 27 -27 27\nceiling 48.4\nfloor 9\n"
fenced = AREA + show_text(300, 30, ["hold 22"])
check_sizes("fenced", fenced, minutes=15, largest=4096, average=2880)

# Here most of the time is spent flying, and most drones need a detour.
for fly in [25, None]:
    check_alternating(sheet("-20 0 41.6 1.6", 20, 15, fly), sheet("10 30 71.6 1.6", 30, 10, fly), 4)

# The tighter of these have to swell.
for rng in map(random.Random, range(6)):
    fly, spacing = rng.randint(18, 29), rng.choice([1.5, 1.55, 1.6, 1.7])
    first, second = [
        sheet(f"{rng.randint(-20, 10)} {rng.randint(0, 30)} 50 {spacing}", width, 300 // width, fly)
        for width in rng.sample([15, 20, 25, 30], 2)
    ]
    check_alternating(first, second, hold=29 - fly)

# This is README.md's show that doesn't fit, which is accepted all the same.
far = sheet("-500 -500 400 25", 20, 15, 27) + "hold 1\n" + sheet("500 500 1000 25", 20, 15, 27)
report = accepted(plan("drones 300\nseparation 10\nspeed 160\n" + f"{far}hold 1\n" * 15))
assert report.endswith("856 s, 27393 ticks checked, largest flight 4216 bytes\n"), report
