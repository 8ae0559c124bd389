#!/usr/bin/env python3
"""Searches full-sized nights. It needs 2.2 GB in the working folder, and $PROGRAM to be a build."""
import os
import subprocess
import tempfile
import time

PROGRAM = os.environ["PROGRAM"]


def search_night(frames, channels, sweep):
    """Returns the seconds that the search took, and its pulses."""
    search = f"--sweep {sweep} --first-mhz 856 --last-mhz 1712".split()
    with tempfile.TemporaryDirectory(dir=".") as folder:
        raw, reduced = f"{folder}/raw", f"{folder}/reduced"
        size = ["--frames", str(frames), "--channels", str(channels)]
        subprocess.check_call([PROGRAM, "simulate", raw, *size, *search])

        start = time.monotonic()
        subprocess.check_output([PROGRAM, "reduce", raw, reduced, *search])
        seconds = time.monotonic() - start
        print(f"{frames} frames of {channels} channels, with --sweep {sweep}: {seconds:.0f} s")
        rows = subprocess.check_output([PROGRAM, "pulses", reduced], text=True).splitlines()[1:]
        return seconds, [tuple(map(int, row.split(","))) for row in rows]


for frames, channels, count in [(1_000_000, 1024, 200), (15_300, 65535, 3), (143_000_000, 1, 0)]:
    seconds, pulses = search_night(frames, channels, 1000)
    assert seconds < 60 and len(pulses) == count

# The longest sweep of the widest frames.
_, [(start, end, frame, sweep, score)] = search_night(7000, 65535, 4096)
assert start <= 2500 and end >= 2503 + 4096 and score > 65000
