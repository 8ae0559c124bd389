#!/usr/bin/env python3
"""Reduces nights whose recorder reserved the whole file, and then didn't write all of it."""
import filecmp
import os
import shutil
import subprocess
import sys

PROGRAM = os.environ["PROGRAM"]


def read(path):
    with open(path, "rb") as file:
        return file.read()


def record(whole, gaps):
    """Makes a new raw, with all of the night but these ranges of bytes."""
    for name in ("raw", "reduced"):
        if os.path.exists(name):
            os.remove(name)

    night = read(whole)
    with open("raw", "wb") as file:
        os.posix_fallocate(file.fileno(), 0, len(night))
        bounds = [0, *(offset for gap in gaps for offset in gap), len(night)]
        for start, end in zip(bounds[::2], bounds[1::2]):
            os.pwrite(file.fileno(), night[start:end], start)


def reduce(*options):
    return subprocess.run([PROGRAM, "reduce", "raw", "reduced", *options], capture_output=True)


def assert_reduced(whole, *options):
    assert reduce(*options).returncode == 0
    shutil.copyfile(whole, "calm.raw")
    subprocess.check_output([PROGRAM, "reduce", "calm.raw", "calm.red", *options])
    assert filecmp.cmp("reduced", "calm.red", shallow=False)
    os.remove("calm.red")


def assert_always_refused(message, *options):
    # The first run is made before anything has read the file.
    blocks = os.stat("raw").st_blocks
    runs = [reduce(*options), reduce(*options)]
    before = read("raw")
    runs.append(reduce(*options, "--start-over"))
    assert os.stat("raw").st_blocks >= blocks and not os.path.exists("reduced")
    assert read("raw") == before and not any(before[4096:12288])
    assert all(run.returncode == 1 and message in run.stderr for run in runs), runs


def test_unwritten_frames_can_be_skipped_the_first_time():
    record("default", [(12_288, 204_800)])
    assert_reduced("default", "--skip", "640")


def test_an_unwritten_end_is_refused_every_time():
    record("default", [(8_192_000, 20_612_288)])
    assert_always_refused(b"never written", "--skip", "640")


if subprocess.check_output(["stat", "-f", "-c", "%T", "."]).strip() not in (b"ext2/ext3", b"xfs"):
    with open(os.environ["SKIP_FILE"], "w") as file:
        file.write("this needs ext4 or XFS")
    sys.exit()

subprocess.check_call([PROGRAM, "simulate", "default"])
test_unwritten_frames_can_be_skipped_the_first_time()
test_an_unwritten_end_is_refused_every_time()
