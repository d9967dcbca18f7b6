"""Runs the built program, for the scripts beside this file."""
import collections, os, pathlib, resource, subprocess

Timed = collections.namedtuple("Timed", "seconds printed height_image")


def run(job, *options, **process_options):
    """Draws a job into the folder out."""
    pathlib.Path("job.tread").write_text(job)
    return subprocess.run([os.environ["PROGRAM"], "job.tread", "out", *options], text=True, **process_options)


def timed(shapes, pixel, smallest_lug=0):
    """Draws shapes on a sole of 100 by 280 mm. The seconds are the processor's, over all of its cores."""
    job = "\n".join([
        f"pixel {pixel} base 5 minimum 2 thin 3 smallest-lug {smallest_lug}",
        "outline slope 6 0,0 100,0 100,280 0,280 size 42 length 280",
        *shapes,
    ])
    before = resource.getrusage(resource.RUSAGE_CHILDREN).ru_utime
    printed = run(job, check=True, stdout=subprocess.PIPE, timeout=40).stdout
    seconds = resource.getrusage(resource.RUSAGE_CHILDREN).ru_utime - before
    return Timed(seconds, printed, pathlib.Path("out/size-42-right-height.png").read_bytes())
