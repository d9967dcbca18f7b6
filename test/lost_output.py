#!/usr/bin/env python3
"""Checks that a run whose summary can't be printed says so, and exits with 3."""
import os, subprocess

import program

JOB = """pixel 1 base 5 minimum 2 thin 3 smallest-lug 0
outline slope 6 0,0 9,0 9,9 size 8 length 8 size 9 length 9
"""
reader, closed_pipe = os.pipe()
os.close(reader)
full_disks = [os.open("/dev/full", os.O_WRONLY)] if os.path.exists("/dev/full") else []
for output in full_disks + [closed_pipe]:
    run = program.run(JOB, stdout=output, stderr=subprocess.PIPE)
    assert run.returncode == 3 and run.stderr.startswith("tread: "), run
