#!/usr/bin/env python3
"""Reduces nights whose recorder reserved the whole file, and then didn't write all of it."""
import ctypes
import filecmp
import os
import random
import shutil
import subprocess
import sys

PROGRAM = os.environ["PROGRAM"]


def read(path):
    with open(path, "rb") as file:
        return file.read()


def record(whole, gaps):
    """Makes a new raw, with all of the night but these ranges of bytes."""
    for name in ("raw", "reduced"):
        if os.path.exists(name):
            os.remove(name)

    night = read(whole)
    with open("raw", "wb") as file:
        os.posix_fallocate(file.fileno(), 0, len(night))
        bounds = [0, *(offset for gap in gaps for offset in gap), len(night)]
        for start, end in zip(bounds[::2], bounds[1::2]):
            os.pwrite(file.fileno(), night[start:end], start)


def punch(start, end):
    with open("raw", "r+b") as file:
        sizes = (ctypes.c_int64(start), ctypes.c_int64(end - start))
        assert ctypes.CDLL(None).fallocate(file.fileno(), 3, *sizes) == 0


def set_cache(state):
    with open("raw", "rb") as file:
        if state == "read":
            file.read()
        elif state == "dropped":
            os.fsync(file.fileno())
            os.posix_fadvise(file.fileno(), 0, 0, os.POSIX_FADV_DONTNEED)


def reduce(*options, under=()):
    command = [*under, PROGRAM, "reduce", "raw", "reduced", *options]
    return subprocess.run(command, capture_output=True)


def assert_reduced(whole, *options):
    assert reduce(*options).returncode == 0
    shutil.copyfile(whole, "calm.raw")
    subprocess.check_output([PROGRAM, "reduce", "calm.raw", "calm.red", *options])
    assert filecmp.cmp("reduced", "calm.red", shallow=False)
    os.remove("calm.red")


def assert_always_refused(message, *options, under=()):
    # This reads nothing before the first run, since that would change what's cached.
    blocks = os.stat("raw").st_blocks
    runs = [reduce(*options, under=under) for _ in range(2)]
    before = read("raw")
    runs.append(reduce(*options, "--start-over", under=under))
    assert os.stat("raw").st_blocks >= blocks and not os.path.exists("reduced")
    assert read("raw") == before and not any(before[4096:12288])
    assert all(run.returncode == 1 and message in run.stderr for run in runs), runs


def test_unwritten_frames_can_be_skipped_the_first_time():
    record("default", [(12_288, 204_800)])
    assert_reduced("default", "--skip", "640")


def test_an_unwritten_end_is_refused_every_time():
    record("default", [(8_192_000, 20_612_288)])
    assert_always_refused(b"never written", "--skip", "640")


def test_only_what_is_on_the_disk_decides():
    # A frame of this night is one block. ext4 may write zeros over a gap of just a few.
    subprocess.check_call([PROGRAM, "simulate", "blocks", "--frames", "640", "--channels", "2042"])
    chance = random.Random(1)
    for case in range(36):
        skip = 64 * chance.randrange(10)
        starts = [chance.randrange(620 if case % 2 else max(skip, 1)) for _ in range(2)]
        missing = {frame for start in starts for frame in range(start, start + 20)}
        gaps = [(4096 * (3 + frame), 4096 * (4 + frame)) for frame in sorted(missing)]
        record("blocks", gaps)
        has_hole = chance.random() < 0.25
        if has_hole:
            punch(*chance.choice(gaps))
        set_cache(["written", "read", "dropped"][case % 3])

        if has_hole:
            assert_always_refused(b"has holes", f"--skip={skip}")
        elif max(missing) >= skip - 16 or skip - skip % 500 in missing:
            assert_always_refused(b"never written", f"--skip={skip}")
        else:
            assert_reduced("blocks", f"--skip={skip}")


def test_a_hole_is_found_behind_many_reserved_stretches():
    subprocess.check_call([PROGRAM, "simulate", "long", "--frames", "6400", "--channels", "2042"])
    gaps = [(4096 * block, 4096 * (block + 20)) for block in range(3, 5500, 25)]
    record("long", gaps)
    assert_reduced("long", "--skip=6016")

    record("long", gaps)
    punch(*gaps[-1])
    assert_always_refused(b"has holes", "--skip=6016")


def test_a_disk_that_cannot_tell_refuses_every_time():
    without_extents = ["strace", "-f", "-o", "calls", "-e", "inject=ioctl:error=EOPNOTSUPP"]
    for gap in [(12_288, 204_800), (8_192_000, 20_612_288)]:
        record("default", [gap])
        assert_always_refused(b"has holes", "--skip", "640", under=without_extents)

    record("default", [])
    assert reduce(under=without_extents).returncode == 0


if subprocess.check_output(["stat", "-f", "-c", "%T", "."]).strip() not in (b"ext2/ext3", b"xfs"):
    with open(os.environ["SKIP_FILE"], "w") as file:
        file.write("this needs ext4 or XFS")
    sys.exit()

subprocess.check_call([PROGRAM, "simulate", "default"])
test_unwritten_frames_can_be_skipped_the_first_time()
test_an_unwritten_end_is_refused_every_time()
test_only_what_is_on_the_disk_decides()
test_a_hole_is_found_behind_many_reserved_stretches()
if shutil.which("strace") and subprocess.run(["strace", "-o", "calls", "true"]).returncode == 0:
    test_a_disk_that_cannot_tell_refuses_every_time()
