#!/usr/bin/env python3
"""Gives launches in tight areas more and more time."""
import random

from shows import plan, settings, sheet


def check_sheet_from_floor_to_ceiling():
    for fly in [None, *range(8, 31), 77, 600]:
        show = settings(60) + "ceiling 17.5\nfloor 10\n" + sheet("-6.75 0 17.5 1.5", 10, 6, fly)
        outcome = plan(show)
        assert outcome.is_accepted, f"fly {fly}:\n{outcome.report}"


def check_drawn_sheet(rng):
    """A launch that's solved in some time is solved in any longer one, and with no time given."""
    width, height = rng.randint(5, 10), rng.randint(4, 6)
    top = 10 + 1.5 * (height - 1)
    head = settings(width * height) + f"floor 10\nceiling {top + rng.choice([0, 0, 0.5])}\n"
    grid = f"{rng.randint(-40, 0) / 4} {rng.randint(0, 3)} {top} 1.5"

    solved_in = None
    for fly in [*range(4, 15), 40, None]:
        show = head + sheet(grid, width, height, fly)
        report = plan(show).report
        if report.startswith("1. launch -> sheet: ok"):
            solved_in = fly
        else:
            assert solved_in is None, f"fly {solved_in} was enough:\n{show}{report}"


check_sheet_from_floor_to_ceiling()
for seed in range(12):
    check_drawn_sheet(random.Random(seed))
