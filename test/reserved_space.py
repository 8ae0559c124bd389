#!/usr/bin/env python3
"""Reduces nights whose recorder reserved the whole file, and then didn't write all of it."""
import ctypes
import os
import random
import shutil

from helpers import are_same, attempt, file_system, has_strace, read, run, skip_script


def write_with_gaps(whole, gaps):
    """Makes a new raw, with all of the night but these ranges of bytes."""
    for name in ("raw", "reduced"):
        if os.path.exists(name):
            os.remove(name)

    night = read(whole)
    with open("raw", "wb") as file:
        os.posix_fallocate(file.fileno(), 0, len(night))
        bounds = [0, *(offset for gap in gaps for offset in gap), len(night)]
        for start, end in zip(bounds[::2], bounds[1::2]):
            os.pwrite(file.fileno(), night[start:end], start)


def punch(start, end):
    with open("raw", "r+b") as file:
        sizes = (ctypes.c_int64(start), ctypes.c_int64(end - start))
        assert ctypes.CDLL(None).fallocate(file.fileno(), 3, *sizes) == 0


def set_cache(state):
    with open("raw", "rb") as file:
        if state == "read":
            file.read()
        elif state == "dropped":
            os.fsync(file.fileno())
            os.posix_fadvise(file.fileno(), 0, 0, os.POSIX_FADV_DONTNEED)


def reduce(*options, under=()):
    return attempt("reduce", "raw", "reduced", *options, under=under)


def assert_reduced(whole, *options):
    assert reduce(*options).returncode == 0
    shutil.copyfile(whole, "calm.raw")
    run("reduce", "calm.raw", "calm.red", *options)
    assert are_same("reduced", "calm.red")
    os.remove("calm.red")


def assert_always_refused(message, *options, under=()):
    # This reads nothing before the first run, since that would change what's cached.
    blocks = os.stat("raw").st_blocks
    tries = [reduce(*options, under=under) for _ in range(2)]
    before = read("raw")
    tries.append(reduce(*options, "--start-over", under=under))
    assert os.stat("raw").st_blocks >= blocks and not os.path.exists("reduced")
    assert read("raw") == before and not any(before[4096:12288])
    assert all(tried.returncode == 1 and message in tried.stderr for tried in tries), tries


def test_unwritten_frames_can_be_skipped_the_first_time():
    write_with_gaps("default", [(12_288, 204_800)])
    assert_reduced("default", "--skip", "640")


def test_an_unwritten_end_is_refused_every_time():
    write_with_gaps("default", [(8_192_000, 20_612_288)])
    assert_always_refused(b"never written", "--skip", "640")


def test_only_what_is_on_the_disk_decides():
    # A frame of this night is one block. ext4 may write zeros over a gap of just a few.
    run("simulate", "blocks", "--frames", "640", "--channels", "2042")
    chance = random.Random(1)
    for case in range(36):
        skip = 64 * chance.randrange(10)
        starts = [chance.randrange(620 if case % 2 else max(skip, 1)) for _ in range(2)]
        missing = {frame for start in starts for frame in range(start, start + 20)}
        gaps = [(4096 * (3 + frame), 4096 * (4 + frame)) for frame in sorted(missing)]
        write_with_gaps("blocks", gaps)
        has_hole = chance.random() < 0.25
        if has_hole:
            punch(*chance.choice(gaps))
        set_cache(["written", "read", "dropped"][case % 3])

        if has_hole:
            assert_always_refused(b"has holes", f"--skip={skip}")
        elif max(missing) >= skip - 16 or skip - skip % 500 in missing:
            assert_always_refused(b"never written", f"--skip={skip}")
        else:
            assert_reduced("blocks", f"--skip={skip}")


def test_a_hole_is_found_behind_many_reserved_stretches():
    run("simulate", "long", "--frames", "6400", "--channels", "2042")
    gaps = [(4096 * block, 4096 * (block + 20)) for block in range(3, 5500, 25)]
    write_with_gaps("long", gaps)
    assert_reduced("long", "--skip=6016")

    write_with_gaps("long", gaps)
    punch(*gaps[-1])
    assert_always_refused(b"has holes", "--skip=6016")


def test_a_disk_that_cannot_tell_refuses_every_time():
    without_extents = ["strace", "-f", "-o", "calls", "-e", "inject=ioctl:error=EOPNOTSUPP"]
    for gap in [(12_288, 204_800), (8_192_000, 20_612_288)]:
        write_with_gaps("default", [gap])
        assert_always_refused(b"has holes", "--skip", "640", under=without_extents)

    write_with_gaps("default", [])
    assert reduce(under=without_extents).returncode == 0


if file_system(".") not in ("ext2/ext3", "xfs"):
    skip_script("this needs ext4 or XFS")

run("simulate", "default")
test_unwritten_frames_can_be_skipped_the_first_time()
test_an_unwritten_end_is_refused_every_time()
test_only_what_is_on_the_disk_decides()
test_a_hole_is_found_behind_many_reserved_stretches()
if has_strace():
    test_a_disk_that_cannot_tell_refuses_every_time()
