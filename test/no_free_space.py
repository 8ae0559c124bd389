#!/usr/bin/env python3
"""Tells the built program that a writable disk has no free space, as root is told in ext4's reserve."""
import filecmp
import os
import shutil
import struct
import subprocess
import sys

PROGRAM = os.environ["PROGRAM"]

# The start of a statfs: the type, the block size, and the total, free and available blocks.
FULL = struct.pack("<5Q", 0xEF53, 4096, 66_000_000, 3_000_000, 0).hex()


def steps(name, options, *tracing):
    """Reduces a copy of the night, and counts its steps by how often it asks about the disk."""
    shutil.copyfile("original", f"{name}.raw")
    strace = ["strace", "-f", "-o", "calls", "-e", "trace=fstatfs", *tracing]
    subprocess.check_output([*strace, PROGRAM, "reduce", f"{name}.raw", f"{name}.red", *options])
    with open("calls") as file:
        return file.read().count("fstatfs(")


if not shutil.which("strace") or subprocess.run(["strace", "-o", "calls", "true"]).returncode != 0:
    with open(os.environ["SKIP_FILE"], "w") as file:
        file.write("this needs strace")
    sys.exit()

# This has 1,000 windows.
subprocess.check_call([PROGRAM, "simulate", "original", "--frames", "64000", "--channels", "64"])
for number, options in enumerate([[], "--sweep 1000 --first-mhz 856 --last-mhz 1712".split()]):
    usual = steps(f"usual{number}", options)
    found = steps(f"full{number}", options, "-e", f"inject=fstatfs:poke_exit=@arg2={FULL}")
    assert 10 <= usual and found <= 2 * usual, (usual, found)
    for kind in ("raw", "red"):
        assert filecmp.cmp(f"full{number}.{kind}", f"usual{number}.{kind}", shallow=False)
