#!/usr/bin/env python3
"""Checks that a job's time grows about as its number of shapes does, whatever they're on."""
import os, pathlib, resource, subprocess

HEAD = """pixel {pixel} base 5 minimum 2 thin 3 smallest-lug 0
outline slope 6 0,0 100,0 100,280 0,280 size 42 length 280
"""


def processor_seconds(pixel, lines):
    pathlib.Path("job.tread").write_text(HEAD.format(pixel=pixel) + "\n".join(lines))
    before = resource.getrusage(resource.RUSAGE_CHILDREN).ru_utime
    subprocess.run([os.environ["PROGRAM"], "job.tread", "out"], check=True, timeout=40)
    return resource.getrusage(resource.RUSAGE_CHILDREN).ru_utime - before


def cupped_studs(studs):
    lines = []
    for i in range(studs):
        at = f"{2 + i % 97},{2 + i % 277}"
        lines.append(f"raised stud{i} depth 2 slope 10 circle 1 at {at}")
        lines.append(f"sunken cup{i} depth 1 on stud{i} slope 10 circle 0.8 at {at}")
    return processor_seconds(0.5, lines)


def texture(rows, repeated, separate):
    """Repeats some shapes over a grid, and then lists others at each of its places, {at}."""
    lines = [f"{shape} at 2,2 repeat 96 by 1,0 repeat {rows} by 0,1" for shape in repeated]
    for shape in separate:
        lines += [shape.format(n=n, at=f"{2 + n % 96},{2 + n // 96}") for n in range(96 * rows)]
    return processor_seconds(0.1, lines)


STUD = "raised stud depth 1 slope 5 circle 0.7"
CUP = "sunken cup depth 0.5 on stud slope 5 circle 0.5"
TEXTURES = [
    ([STUD], ["raised tip{n} depth 0.3 on stud slope 5 circle 0.3 at {at}"]),
    ([STUD], ["raised wide{n} depth 0.3 on stud slope 5 circle 0.9 at {at}"]),
    ([STUD], ["sunken pit{n} depth 0.3 on stud slope 5 circle 0.3 at {at}"]),
    ([STUD], ['raised mark{n} depth 0.3 on stud slope 5 text "-" height 0.7 at {at}']),
    ([STUD, CUP], ["raised tip{n} depth 0.3 on cup slope 5 circle 0.3 at {at}"]),
    ([STUD, CUP], ["raised tip{n} depth 0.3 on stud slope 5 circle 0.7 at {at}"]),
    (
        [STUD],
        [
            "sunken pit{n} depth 0.5 on stud slope 5 circle 0.2 at {at}",
            "raised tip{n} depth 0.3 on stud slope 5 circle 0.7 at {at}",
        ],
    ),
    (
        [],
        [
            "sunken hole{n} depth 2 slope 5 circle 0.3 at {at}",
            "raised plug{n} depth 1 slope 5 circle 0.7 at {at}",
            "sunken cup{n} depth 0.5 on plug{n} slope 5 circle 0.5 at {at}",
            "raised tip{n} depth 0.3 on cup{n} slope 5 circle 0.3 at {at}",
        ],
    ),
]

# Ten times the shapes would take 100 times as long if each were compared with all the others.
few, many = cupped_studs(5_000), cupped_studs(50_000)
assert many < 30 * few, (few, many)
for shapes in TEXTURES:
    few, many = texture(27, *shapes), texture(270, *shapes)
    assert many < 30 * few, (shapes, few, many)
