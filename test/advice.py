#!/usr/bin/env python3
"""Hurries two 300-drone shows, in an area or not, and then gives them the advised times."""
import re

from shows import FESTIVAL, PERMIT, accepted, check, plan


def block(name, x, top, width, depth, height):
    """A solid block with no room between its points, which has to swell before it can move."""
    layer = f"row {'o' * width}\n" * height
    layers = "".join(f"grid {x} {y * 1.5 - 4} {top} 1.5\n{layer}" for y in range(depth))
    return f"picture {name}\nink o #ffffff\n{layers}"


def timed(show, seconds):
    """Returns the show with these times to reach its pictures."""
    times = iter(seconds)
    untimed = re.sub(r"(?m)^ *fly .*$", "", show)
    return re.sub(r"(?m)^picture .*$", lambda line: f"{line[0]}\nfly {next(times)}", untimed)


def follow_advice(show, hurried_seconds):
    """Returns the report on the hurried show, none of whose pictures may have been reached."""
    hurried = plan(timed(show, hurried_seconds))
    advised = re.findall(r"fly (\d+) would be enough", hurried.report)
    assert not hurried.is_accepted and len(advised) == len(hurried_seconds), hurried.report

    patient = timed(show, advised)
    accepted(plan(patient))
    assert "accepted: 300 drones" in accepted(check(patient))
    return hurried.report


def main():
    follow_advice(FESTIVAL, [2] * 6)
    follow_advice(PERMIT + FESTIVAL, [2] * 6)

    # With no `fly`, the koi takes 5 s.
    assert "fly 5 would be enough" in plan(timed(FESTIVAL, [20, 3, 16, 6, 6, 4])).report

    # These drones are fast enough, and lack only the time to make room for each other.
    blocks = "drones 300\nseparation 1.5\nspeed 24\n"
    blocks += block("cube", -4.5, 9, 7, 6, 7) + block("slab", -7, 9, 10, 6, 5)
    report = follow_advice(blocks, [2, 2])
    assert "m apart" in report and "m/s" not in report, report

    # The blocks touch the ceiling, so they can only swell downward.
    follow_advice("ceiling 14\n" + blocks.replace(" 9 1.5", " 14 1.5"), [2, 2])


main()
