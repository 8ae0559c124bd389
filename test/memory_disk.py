#!/usr/bin/env python3
"""Gives the built program a reduced file on a tmpfs, which a power cut would empty."""
import os
import shutil
import tempfile

from helpers import are_same, attempt, file_system, run, skip_script

MEMORY = "/dev/shm"


def is_in_memory(folder):
    return file_system(folder) in ("tmpfs", "ramfs")


if not os.access(MEMORY, os.W_OK) or not is_in_memory(MEMORY) or is_in_memory("."):
    skip_script("this needs both a tmpfs and a real disk")

run("simulate", "raw", "--frames", "1000", "--channels", "100")
shutil.copyfile("raw", "original")
with tempfile.TemporaryDirectory(dir=MEMORY) as folder:
    os.symlink(f"{folder}/reduced", "link")
    for name in (f"{folder}/reduced", "link"):
        refused = attempt("reduce", "raw", name)
        assert are_same("raw", "original")
        assert refused.returncode == 1 and b"in memory" in refused.stderr

    # A recording that's in memory itself loses nothing by it.
    shutil.copyfile("raw", f"{folder}/raw")
    run("reduce", f"{folder}/raw", f"{folder}/trial")

run("reduce", "raw", "reduced")
