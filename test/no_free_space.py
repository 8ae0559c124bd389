#!/usr/bin/env python3
"""Tells the built program that a writable disk has no free space, as root is told in ext4's reserve."""
import shutil
import struct

from helpers import are_same, has_strace, run, search, skip_script

# The start of a statfs: the type, the block size, and the total, free and available blocks.
FULL = struct.pack("<5Q", 0xEF53, 4096, 66_000_000, 3_000_000, 0).hex()


def steps(name, options, *tracing):
    """Reduces a copy of the night, and counts its steps by how often it asks about the disk."""
    shutil.copyfile("original", f"{name}.raw")
    strace = ["strace", "-f", "-o", "calls", "-e", "trace=fstatfs", *tracing]
    run("reduce", f"{name}.raw", f"{name}.red", *options, under=strace)
    with open("calls") as file:
        return file.read().count("fstatfs(")


if not has_strace():
    skip_script("this needs strace")

# This has 1,000 windows.
run("simulate", "original", "--frames", "64000", "--channels", "64")
for number, options in enumerate([[], search(1000, 856, 1712)]):
    usual = steps(f"usual{number}", options)
    found = steps(f"full{number}", options, "-e", f"inject=fstatfs:poke_exit=@arg2={FULL}")
    assert 10 <= usual and found <= 2 * usual, (usual, found)
    for kind in ("raw", "red"):
        assert are_same(f"full{number}.{kind}", f"usual{number}.{kind}")
