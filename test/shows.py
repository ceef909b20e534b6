"""Writes shows and has the built program plan them, for the other scripts."""
import os
import subprocess
from pathlib import Path


def settings(drones, separation=1.5):
    return f"drones {drones}\nseparation {separation}\nspeed 8\n"


def sheet(grid, width, height, fly=None):
    """Returns a picture of a full, white grid. `grid` is its top left corner and its spacing."""
    timing = f"fly {fly}\n" if fly else ""
    return f"picture sheet\n{timing}ink w #ffffff\ngrid {grid}\n" + f"row {'w' * width}\n" * height


def plan(show, timeout=None):
    """Plans a show into the folder out, and returns its report."""
    Path("a.show").write_text(show)
    command = [os.environ["PROGRAM"], "plan", "a.show", "out", "--width", "16"]
    result = subprocess.run(command, stdout=subprocess.PIPE, text=True, timeout=timeout)
    assert result.returncode == (0 if is_accepted(result.stdout) else 1), show
    return result.stdout


def is_accepted(report):
    return "\naccepted: " in report
