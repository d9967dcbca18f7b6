#!/usr/bin/env python3
"""Checks that fine textures of separate shapes take about as long as simpler ones, at a fine pixel."""
import program

HEEL = "raised heel depth 6 slope 10 polygon -5,-5 105,-5 105,50 -5,50"
HINGE = "sunken hinge depth 3 slope 10 line 2 -5,60 105,60"
PLATE = "plate depth 2 slope 10 polygon 5,70 95,70 95,270 5,270"


def check_about_as_fast(shapes, simpler_shapes):
    """Returns both runs."""
    run, simpler = (program.timed(each, pixel=0.02, smallest_lug=0.1) for each in (shapes, simpler_shapes))
    assert run.seconds < 4 * simpler.seconds, (shapes[-2:], run.seconds, simpler.seconds)
    return run, simpler


def check_same_sole_about_as_fast(shapes, simpler_shapes, volume):
    run, simpler = check_about_as_fast(shapes, simpler_shapes)
    assert run.printed == f"size 42: right {volume} cm3, left {volume} cm3, lugs removed 0, thin spots 0 and 0\n"
    assert run.height_image == simpler.height_image


def tips(depth):
    studs = "raised stud depth 1 slope 10 circle 0.7 at 2,2 repeat 96 by 1,0 repeat 272 by 0,1"
    return [studs] + [
        f"raised tip{i}-{k} depth {depth} slope 10 circle 0.4 at {2 + i},{2 + k}"
        for i in range(96)
        for k in range(272)
    ]


def check_tips_on_studs():
    check_same_sole_about_as_fast(tips("0.3 on stud"), tips("1.3"), "156.637")


def check_separate_dimples():
    dimple = "depth 0.1 slope 80 circle 0.3 at"
    separate = [f"sunken d{i}-{k} {dimple} {2 + 1.5 * i},{86 + 1.5 * k}" for i in range(65) for k in range(129)]
    repeated = f"sunken d {dimple} 2,86 repeat 65 by 1.5,0 repeat 129 by 0,1.5"
    check_same_sole_about_as_fast([HEEL] + separate, [HEEL, repeated], "169.377")


def scattered(kinds, slope):
    """Takes the kinds in turn, at ten different depths, well clear of any other wall."""
    return [
        kinds[n % len(kinds)].format(n=n, depth=f"depth {0.05 + n % 10 / 100:.2f}")
        + f" slope {slope} circle 0.3 at {30 + n % 40},{110 + n // 40}"
        for n in range(4000)
    ]


def check_gentle_walls():
    """A short wall costs little at any slope, whatever is higher or lower far away from it."""
    for under, kinds in [
        ([HEEL, HINGE], ["raised bump{n} {depth}"]),
        ([HEEL, HINGE], ["raised bump{n} {depth}", "sunken dimple{n} {depth}"]),
        ([HEEL, f"raised {PLATE}"], ["raised bump{n} {depth} on plate"]),
        ([HEEL, f"sunken {PLATE}"], ["sunken dimple{n} {depth} on plate"]),
    ]:
        check_about_as_fast(under + scattered(kinds, slope=80), under + scattered(kinds, slope=10))


check_tips_on_studs()
check_separate_dimples()
check_gentle_walls()
