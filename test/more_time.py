#!/usr/bin/env python3
"""Gives launches in tight areas more and more time."""
from shows import is_accepted, plan, settings, sheet


def check_sheet_from_floor_to_ceiling():
    for fly in [None, *range(8, 31), 77, 600]:
        show = settings(60) + "ceiling 17.5\nfloor 10\n" + sheet("-6.75 0 17.5 1.5", 10, 6, fly)
        report = plan(show)
        assert is_accepted(report), f"fly {fly}:\n{report}"


check_sheet_from_floor_to_ceiling()
