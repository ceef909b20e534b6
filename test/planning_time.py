#!/usr/bin/env python3
"""Checks that a crowded transition costs little more to plan when it has time to spare.

It compares CPU times with each other, so it doesn't depend on how fast the machine is.
"""
import os
import random

from shows import accepted, plan, settings, sheet


def cpu_seconds(show):
    before = os.times().children_user
    accepted(plan(show))
    return os.times().children_user - before


def check_drawn_show(rng, area):
    widths, spacing = rng.sample([15, 20, 30, 40, 50], 2), rng.choice([1.5, 1.55, 1.6])

    def show(separation, fly):
        first, second = [(f"{-0.75 * width} 0 70 {spacing}", width, 600 // width) for width in widths]
        return settings(600, separation) + area + sheet(*first) + sheet(*second, fly)

    # The second of these needs no search, and shows what it costs to play and check so long a show.
    fly = rng.randint(400, 600)
    quick, roomy = cpu_seconds(show(1.5, None)), cpu_seconds(show(1, fly))
    slow = cpu_seconds(show(1.5, fly))
    assert slow <= 4 * (quick + roomy), f"{slow:.1f} s, against {quick:.1f} s and {roomy:.1f} s"


for seed in range(4):
    check_drawn_show(random.Random(seed), area=["", "floor 5\nceiling 100\n"][seed % 2])
