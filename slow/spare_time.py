#!/usr/bin/env python3
"""Plans crowded transitions of the largest fleet, each of which has to take only a few minutes.

Run it in an empty folder, with the built program's path in PROGRAM.
"""
import sys
from pathlib import Path

sys.path.append(str(Path(__file__).parent / "../test"))
from shows import accepted, plan, settings, sheet

WALL = settings(4000) + sheet("-60 0 85 1.5", 80, 50)
FAR_LINE = "picture line\nfly 600\nline -1000 900 100 1000 900 100 4000 #ffffff\n"

for show in [
    WALL + sheet("-75 0 70 1.5", 100, 40),
    WALL + sheet("-75 0 70 1.5", 100, 40, fly=600),
    settings(4000, separation=0.5) + sheet("-20 0 35 0.5", 80, 50) + FAR_LINE,
]:
    accepted(plan(show, timeout=180))
