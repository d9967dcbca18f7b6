#!/usr/bin/env python3
"""Checks that fine textures of separate shapes take about as long as simpler ones, at a fine pixel."""
import os, pathlib, resource, subprocess

HEAD = """pixel 0.02 base 5 minimum 2 thin 3 smallest-lug 0.1
outline slope 6 0,0 100,0 100,280 0,280 size 42 length 280
"""


def run(lines):
    """Returns the processor's seconds, what was printed and the height image."""
    pathlib.Path("job.tread").write_text(HEAD + "\n".join(lines))
    before = resource.getrusage(resource.RUSAGE_CHILDREN).ru_utime
    command = [os.environ["PROGRAM"], "job.tread", "out"]
    printed = subprocess.run(command, check=True, capture_output=True, text=True, timeout=40).stdout
    seconds = resource.getrusage(resource.RUSAGE_CHILDREN).ru_utime - before
    return seconds, printed, pathlib.Path("out/size-42-right-height.png").read_bytes()


def check(lines, other_way, volume):
    (seconds, printed, image), (other_seconds, _, other_image) = run(lines), run(other_way)
    assert printed == f"size 42: right {volume} cm3, left {volume} cm3, lugs removed 0, thin spots 0 and 0\n"
    assert image == other_image
    assert seconds < 4 * other_seconds, (seconds, other_seconds)


def tips(depth):
    studs = "raised stud depth 1 slope 10 circle 0.7 at 2,2 repeat 96 by 1,0 repeat 272 by 0,1"
    return [studs] + [
        f"raised tip{i}-{k} depth {depth} slope 10 circle 0.4 at {2 + i},{2 + k}"
        for i in range(96)
        for k in range(272)
    ]


check(tips("0.3 on stud"), tips("1.3"), "156.637")

HEEL = "raised heel depth 6 slope 10 polygon -5,-5 105,-5 105,50 -5,50"
DIMPLE = "depth 0.1 slope 80 circle 0.3 at"
dimples = [f"sunken d{i}-{k} {DIMPLE} {2 + 1.5 * i},{86 + 1.5 * k}" for i in range(65) for k in range(129)]
check([HEEL] + dimples, [HEEL, f"sunken d {DIMPLE} 2,86 repeat 65 by 1.5,0 repeat 129 by 0,1.5"], "169.377")


def scattered(under, kinds, slope):
    """Takes the kinds in turn, at ten different depths, well clear of any other wall."""
    return under + [
        kinds[n % len(kinds)].format(n=n, depth=f"depth {0.05 + n % 10 / 100:.2f}")
        + f" slope {slope} circle 0.3 at {30 + n % 40},{110 + n // 40}"
        for n in range(4000)
    ]


# A short wall costs little at any slope, whatever is higher or lower far away from it.
HINGE = "sunken hinge depth 3 slope 10 line 2 -5,60 105,60"
PLATE = "plate depth 2 slope 10 polygon 5,70 95,70 95,270 5,270"
for under, kinds in [
    ([HEEL, HINGE], ["raised bump{n} {depth}"]),
    ([HEEL, HINGE], ["raised bump{n} {depth}", "sunken dimple{n} {depth}"]),
    ([HEEL, f"raised {PLATE}"], ["raised bump{n} {depth} on plate"]),
    ([HEEL, f"sunken {PLATE}"], ["sunken dimple{n} {depth} on plate"]),
]:
    gentle, steep = (run(scattered(under, kinds, slope))[0] for slope in (80, 10))
    assert gentle < 4 * steep, (kinds, gentle, steep)
