#!/usr/bin/env python3
"""Checks that a job's time grows about as its number of shapes does, up to 100,000 of them."""
import os, pathlib, resource, subprocess

HEAD = """pixel 0.5 base 5 minimum 2 thin 3 smallest-lug 0
outline slope 6 0,0 100,0 100,280 0,280 size 42 length 280
"""


def processor_seconds(studs):
    lines = []
    for i in range(studs):
        at = f"{2 + i % 97},{2 + i % 277}"
        lines.append(f"raised stud{i} depth 2 slope 10 circle 1 at {at}")
        lines.append(f"sunken cup{i} depth 1 on stud{i} slope 10 circle 0.8 at {at}")
    pathlib.Path("job.tread").write_text(HEAD + "\n".join(lines))
    before = resource.getrusage(resource.RUSAGE_CHILDREN).ru_utime
    subprocess.run([os.environ["PROGRAM"], "job.tread", "out"], check=True)
    return resource.getrusage(resource.RUSAGE_CHILDREN).ru_utime - before


# Ten times the shapes would take 100 times as long if each were compared with all the others.
few, many = processor_seconds(5_000), processor_seconds(50_000)
assert many < 30 * few, (few, many)
