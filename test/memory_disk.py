#!/usr/bin/env python3
"""Gives the built program a reduced file on a tmpfs, which a power cut would empty."""
import filecmp
import os
import shutil
import subprocess
import sys
import tempfile

MEMORY = "/dev/shm"


def is_in_memory(folder):
    return subprocess.check_output(["stat", "-f", "-c", "%T", folder]).strip() in (b"tmpfs", b"ramfs")


def run(*arguments):
    return subprocess.run([os.environ["PROGRAM"], *arguments], capture_output=True)


if not os.access(MEMORY, os.W_OK) or not is_in_memory(MEMORY) or is_in_memory("."):
    with open(os.environ["SKIP_FILE"], "w") as file:
        file.write("this needs both a tmpfs and a real disk")
    sys.exit()

assert run("simulate", "raw", "--frames", "1000", "--channels", "100").returncode == 0
shutil.copyfile("raw", "original")
with tempfile.TemporaryDirectory(dir=MEMORY) as folder:
    os.symlink(f"{folder}/reduced", "link")
    for name in (f"{folder}/reduced", "link"):
        refused = run("reduce", "raw", name)
        assert filecmp.cmp("raw", "original", shallow=False)
        assert refused.returncode == 1 and b"in memory" in refused.stderr

    # A recording that's in memory itself loses nothing by it.
    shutil.copyfile("raw", f"{folder}/raw")
    assert run("reduce", f"{folder}/raw", f"{folder}/trial").returncode == 0

assert run("reduce", "raw", "reduced").returncode == 0
