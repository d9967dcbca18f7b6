#!/usr/bin/env python3
"""Checks that a job's time grows about as its number of shapes does, whatever they're on."""
import program


def check_growth(shapes, ten_times_as_many, pixel):
    """Ten times the shapes would take 100 times as long if each were compared with all the others."""
    few, many = program.timed(shapes, pixel), program.timed(ten_times_as_many, pixel)
    assert many.seconds < 30 * few.seconds, (shapes[:2], shapes[-1], few.seconds, many.seconds)


def cupped_studs(studs):
    lines = []
    for i in range(studs):
        at = f"{2 + i % 97},{2 + i % 277}"
        lines.append(f"raised stud{i} depth 2 slope 10 circle 1 at {at}")
        lines.append(f"sunken cup{i} depth 1 on stud{i} slope 10 circle 0.8 at {at}")
    return lines


def texture(rows, repeated, separate):
    """Repeats some shapes over a grid, and then lists others at each of its places, {at}."""
    lines = [f"{shape} at 2,2 repeat 96 by 1,0 repeat {rows} by 0,1" for shape in repeated]
    for shape in separate:
        lines += [shape.format(n=n, at=f"{2 + n % 96},{2 + n // 96}") for n in range(96 * rows)]
    return lines


STUD = "raised stud depth 1 slope 5 circle 0.7"
CUP = "sunken cup depth 0.5 on stud slope 5 circle 0.5"
TEXTURES = [
    ([STUD], ["raised tip{n} depth 0.3 on stud slope 5 circle 0.3 at {at}"]),
    ([STUD], ["raised wide{n} depth 0.3 on stud slope 5 circle 0.9 at {at}"]),
    ([STUD], ["sunken pit{n} depth 0.3 on stud slope 5 circle 0.3 at {at}"]),
    ([STUD], ['raised mark{n} depth 0.3 on stud slope 5 text "-" height 0.7 at {at}']),
    ([STUD, CUP], ["raised tip{n} depth 0.3 on cup slope 5 circle 0.3 at {at}"]),
    ([STUD, CUP], ["raised tip{n} depth 0.3 on stud slope 5 circle 0.7 at {at}"]),
    (
        [STUD],
        [
            "sunken pit{n} depth 0.5 on stud slope 5 circle 0.2 at {at}",
            "raised tip{n} depth 0.3 on stud slope 5 circle 0.7 at {at}",
        ],
    ),
    (
        [],
        [
            "sunken hole{n} depth 2 slope 5 circle 0.3 at {at}",
            "raised plug{n} depth 1 slope 5 circle 0.7 at {at}",
            "sunken cup{n} depth 0.5 on plug{n} slope 5 circle 0.5 at {at}",
            "raised tip{n} depth 0.3 on cup{n} slope 5 circle 0.3 at {at}",
        ],
    ),
]

check_growth(cupped_studs(5_000), cupped_studs(50_000), pixel=0.5)
for repeated, separate in TEXTURES:
    check_growth(texture(27, repeated, separate), texture(270, repeated, separate), pixel=0.1)
