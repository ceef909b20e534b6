"""Writes shows and runs the built program, for the other scripts."""
import os
import subprocess
from pathlib import Path
from typing import NamedTuple

FESTIVAL = (Path(__file__).parent / "../examples/festival.show").read_text()

# The flight area that the festival fits in.
PERMIT = "fence -36 -30 36 -30 36 30 -36 30\nceiling 63\nfloor 10\n"


def settings(drones, separation=1.5):
    return f"drones {drones}\nseparation {separation}\nspeed 8\n"


def sheet(grid, width, height, fly=None):
    """Returns a picture of a full, white grid. `grid` is its top left corner and its spacing."""
    timing = f"fly {fly}\n" if fly else ""
    return f"picture sheet\n{timing}ink w #ffffff\ngrid {grid}\n" + f"row {'w' * width}\n" * height


def lanterns(*arguments, timeout=None):
    command = [os.environ["PROGRAM"], *arguments]
    return subprocess.run(command, capture_output=True, text=True, timeout=timeout)


class Outcome(NamedTuple):
    is_accepted: bool
    report: str
    warnings: str


def audit(command, show, *arguments, timeout=None):
    """Runs plan or check on a show's text. Its exit code has to agree with its report."""
    Path("a.show").write_text(show)
    result = lanterns(command, "a.show", *arguments, timeout=timeout)
    is_accepted = "\naccepted: " in result.stdout
    assert result.returncode == (0 if is_accepted else 1), show + result.stderr
    return Outcome(is_accepted, result.stdout, result.stderr)


def plan(show, folder="out", width=16, film=False, timeout=None):
    options = ["--width", str(width)] + (["--film"] if film else [])
    return audit("plan", show, folder, *options, timeout=timeout)


def check(show, folder="out"):
    return audit("check", show, folder)


def accepted(outcome):
    """Returns the report on a show that has to have been accepted."""
    assert outcome.is_accepted, outcome.report
    return outcome.report


def flight_files(folder="out"):
    return sorted(Path(folder, "flights").iterdir())
