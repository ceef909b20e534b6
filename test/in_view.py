#!/usr/bin/env python3
"""Seats the audience anywhere, and checks that plan names just the pictures that its views miss."""
import itertools
import random
import struct
import zlib
from pathlib import Path

from shows import accepted, plan, settings

WIDTH, HEIGHT = 160, 90


def red_rows(path):
    """Returns the red of each pixel of a view."""
    data, packed, at = path.read_bytes(), b"", 8
    while at < len(data):
        size, kind = struct.unpack_from(">I4s", data, at)
        if kind == b"IDAT":
            packed += data[at + 8:at + 8 + size]
        at += 12 + size

    pixels, stride = zlib.decompress(packed), 1 + 3 * WIDTH
    rows = [pixels[y * stride:(y + 1) * stride] for y in range(HEIGHT)]
    assert all(row[0] == 1 for row in rows), "each pixel is stored less the one on its left"
    return [[total % 256 for total in itertools.accumulate(row[1::3])] for row in rows]


def check_drawn_show(rng):
    def place(reach):
        return f"{rng.randint(-reach, reach)} {rng.randint(-reach, reach)} {rng.randint(0, reach)}"

    show = settings(1) + f"audience {place(rng.choice([10, 40]))}\n"
    show += "".join(f"picture p{number}\npoint {place(40)} #ff0000\n" for number in range(1, 7))
    outcome = plan(show, width=WIDTH)
    accepted(outcome)

    for number in range(1, 7):
        rows = red_rows(Path(f"out/views/picture-{number:02}-p{number}.png"))
        if f"picture p{number} has 1 point out of view" in outcome.warnings:
            # A lamp that's just outside the frame still glows on its edge.
            assert max(max(row[3:-3]) for row in rows[3:-3]) < 128, f"p{number} is in view:\n{show}"
        else:
            assert max(map(max, rows)) >= 128, f"p{number} is out of view, with no warning:\n{show}"


for seed in range(40):
    check_drawn_show(random.Random(seed))
