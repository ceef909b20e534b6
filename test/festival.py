#!/usr/bin/env python3
"""Plans and checks the example show, with and without its permit."""
import os
import re
import subprocess
from pathlib import Path

from shows import FESTIVAL, PERMIT, accepted, check, flight_files, lanterns, plan


def contents(files):
    return {file.name: file.read_bytes() for file in files}


def check_what_plan_writes():
    report = accepted(plan(FESTIVAL, width=320))
    assert "accepted: 300 drones" in report, report
    assert Path("out/report.txt").read_text() == report
    assert Path("out/views/picture-01-lantern.png").stat().st_size > 0
    assert not Path("out/views/site.png").exists()

    accepted(check(FESTIVAL))
    trace = lanterns("trace", "out/flights/drone-0300.flight")
    assert trace.returncode == 0 and trace.stdout.startswith("tick,x,y,z,color\n"), trace.stderr


def check_same_show_gets_same_flights():
    accepted(plan(FESTIVAL, "first", width=320))
    accepted(plan(FESTIVAL, "second", width=16))
    assert contents(flight_files("first")) == contents(flight_files("second"))


def check_festival_fits_its_permit():
    report = accepted(plan(PERMIT + FESTIVAL, width=320))
    assert "area: highest 62.000 m, nearest to the fence 1.800 m" in report, report
    assert Path("out/views/site.png").stat().st_size > 0
    accepted(check(PERMIT + FESTIVAL))


def check_flights_against_stricter_shows():
    accepted(plan(FESTIVAL))
    for show, *faults in [
        (PERMIT + FESTIVAL, "is 3.893 m outside the fence", "below the floor, away from the pads"),
        (FESTIVAL.replace("climb 5", "climb 2"), "launch -> lantern: UNSOLVED"),
    ]:
        outcome = check(show)
        assert not outcome.is_accepted, outcome.report
        assert all(fault in outcome.report for fault in faults), outcome.report


def check_duration():
    for show, longest in [(FESTIVAL, 106), (PERMIT + FESTIVAL, 105)]:
        report = accepted(plan(show))
        assert int(re.search(r"accepted: 300 drones, (\d+) s", report)[1]) <= longest, report


def check_straight_paths_never_change():
    """With less separation, the festival needs no delay, detour or swelling."""
    roomy = FESTIVAL.replace("separation 1.5", "separation 1").replace("fly 16", "fly 333")
    for show, expected in [(roomy, b"1791336762 262804"), (PERMIT + roomy, b"1229265635 277599")]:
        accepted(plan(show))
        written = b"".join(contents([Path("out/report.txt"), *flight_files()]).values())
        checksum = subprocess.check_output(["cksum"], input=written).strip()
        assert checksum == expected, checksum


def check_travel_color_changes_only_trails_and_film():
    dimmed = accepted(plan(PERMIT + FESTIVAL, "dimmed", width=320, film=True))
    gold = accepted(plan("travel #ffc000\n" + PERMIT + FESTIVAL, "gold", width=320, film=True))
    assert dimmed == gold

    for view in Path("dimmed/views").iterdir():
        has_changed = view.read_bytes() != Path("gold/views", view.name).read_bytes()
        assert has_changed == view.name.startswith(("trails-", "film.")), view.name


# Each has a folder of its own, so none can depend on what another wrote.
top = Path.cwd()
for run_check in [
    check_what_plan_writes,
    check_same_show_gets_same_flights,
    check_festival_fits_its_permit,
    check_flights_against_stricter_shows,
    check_duration,
    check_straight_paths_never_change,
    check_travel_color_changes_only_trails_and_film,
]:
    folder = top / run_check.__name__
    folder.mkdir()
    os.chdir(folder)
    run_check()
