#!/usr/bin/env python3
"""Runs the built program on a real file system, with real holes and real kills."""
import os
import shutil
import signal
import subprocess
import time

from encoders import FRAMES_OFFSET, PLAIN_HEADER_SIZE, raw_frame
from helpers import (
    are_same, attempt, command, read, reduce_with_kills, run, size_of, start_reducing, table,
)


def data_ranges(path):
    """Asks the kernel which bytes aren't holes."""
    ranges, end = [], 0
    with open(path, "rb") as file:
        while end < os.path.getsize(path):
            start = os.lseek(file.fileno(), end, os.SEEK_DATA)
            end = os.lseek(file.fileno(), start, os.SEEK_HOLE)
            ranges.append((start, end))
    return ranges


def assert_same_as_calm_run(raw, reduced):
    assert are_same(reduced, "calm.red")
    assert are_same(raw, "calm.raw")
    assert data_ranges(raw) == data_ranges("calm.raw")


def test_the_sky_and_its_bursts_are_recovered():
    # The simulated sky is at 30 K. One spike left in a window would add 1.4 K.
    assert all(abs(row[4] - 30_000) < 750 for row in table("averages", "calm.red"))

    # Each simulated burst lasts three frames, and at this period the first is a calibration.
    expected = [first + offset for first in range(2500, 64_000, 5000) for offset in (1, 2)]
    assert [row[0] for row in table("bursts", "calm.red")] == expected


def test_the_map_agrees_with_the_kernel():
    kept = [row[:2] for row in table("map", "calm.red")]
    assert kept == data_ranges("calm.raw")
    assert os.stat("calm.raw").st_blocks * 512 < os.path.getsize("original") / 10
    for start, end in kept:
        start = max(start, FRAMES_OFFSET)
        assert read("calm.raw", start, end) == read("original", start, end)


def test_many_kills_change_nothing():
    shutil.copyfile("original", "killed.raw")
    reduce_with_kills("killed.raw", "killed.red", final_size=size_of("calm.red"), parts=40)
    assert_same_as_calm_run("killed.raw", "killed.red")


def test_a_new_recording_under_the_same_name_is_left_alone():
    moved = b"last night \xff.raw"
    shutil.copyfile("original", "current.raw")
    shutil.copyfile("original", "tonight.raw")
    process = start_reducing("current.raw", "moved.red", until_size=1)

    # A rename in the instant before a punch stops the run instead, so it's run again below.
    os.rename("current.raw", moved)
    os.rename("tonight.raw", "current.raw")
    assert process.wait() == 0 or b"can't punch a hole" in process.stderr.read()

    assert are_same("current.raw", "original")
    run("reduce", moved, "moved.red")
    assert_same_as_calm_run(moved, "moved.red")


def test_a_hole_far_into_the_file_rules_out_starting_over():
    # These margins cover all but the end, which is in the third step of 32 MiB.
    run("simulate", "long.raw", "--frames", "37400")
    run("reduce", "long.raw", "long.red", "--margin", "2600")
    kept = data_ranges("long.raw")
    assert 64 << 20 < kept[0][1] < os.path.getsize("long.raw")

    refused = attempt("reduce", "long.raw", "again.red", "--margin", "0", "--start-over")
    assert refused.returncode == 1 and b"already has a reduced file" in refused.stderr
    assert data_ranges("long.raw") == kept and not os.path.exists("again.red")


def test_an_eaten_file_with_no_checkpoint_does_not_pass_for_new():
    run("simulate", "wiped.raw", "--frames", "6000")
    run("reduce", "wiped.raw", "wiped.red", "--margin", "2600")
    with open("wiped.raw", "r+b") as file:
        file.seek(4096)
        file.write(bytes(8192))
    kept = data_ranges("wiped.raw")
    shutil.copyfile("wiped.raw", "wiped.copy")

    refused = attempt("reduce", "wiped.raw", "anew.red")
    assert data_ranges("wiped.raw") == kept
    assert are_same("wiped.raw", "wiped.copy")
    assert refused.returncode == 1 and not os.path.exists("anew.red")


def copy_sparsely(original, copy):
    with open(original, "rb") as source, open(copy, "wb") as target:
        target.truncate(os.path.getsize(original))
        while block := source.read(4096):
            if any(block):
                os.pwrite(target.fileno(), block, source.tell() - len(block))


def test_holes_that_are_only_zeros_do_not_stop_a_reduction():
    run("simulate", "dead.raw", "--frames", "10", "--channels", "8192")
    frame = raw_frame(5, [0] * 8192)
    with open("dead.raw", "r+b") as file:
        os.pwrite(file.fileno(), frame, FRAMES_OFFSET + 5 * len(frame))
    copy_sparsely("dead.raw", "dead.copy")
    assert len(data_ranges("dead.copy")) == 3

    assert run("reduce", "dead.copy", "dead.copy.red") == run("reduce", "dead.raw", "dead.red")
    assert are_same("dead.copy.red", "dead.red")


def test_a_night_is_not_read_ahead_for_a_hole_before_its_frames():
    run("simulate", "dense.raw", "--frames", "1000")
    copy_sparsely("dense.raw", "sparse.raw")
    assert data_ranges("sparse.raw") == [(0, 4096), (FRAMES_OFFSET, size_of("sparse.raw"))]

    # Reading ahead would find this damage before any results were made.
    with open("sparse.raw", "r+b") as file:
        os.pwrite(file.fileno(), b"junk", size_of("sparse.raw") - 100)
    stopped = attempt("reduce", "sparse.raw", "sparse.red")
    assert stopped.returncode == 1 and b"frame 999 " in stopped.stderr
    assert size_of("sparse.red") > PLAIN_HEADER_SIZE


def test_a_start_of_zeros_can_be_skipped_after_it_has_stopped_a_run():
    shutil.copyfile("original", "slew.raw")
    with open("slew.raw", "r+b") as file:
        os.pwrite(file.fileno(), bytes(1 << 20), FRAMES_OFFSET)
    stopped = attempt("reduce", "slew.raw", "stopped.red")
    assert stopped.returncode == 1 and b"frame 0 " in stopped.stderr

    run("reduce", "slew.raw", "slew.red", "--skip", "6400", "--start-over")
    for name in ("averages", "bursts"):
        later = [row for row in table(name, "calm.red") if row[0] >= 6400]
        assert table(name, "slew.red") == later

    kept = [row[:2] for row in table("map", "slew.red")]
    assert kept == data_ranges("slew.raw")
    assert kept[1][0] > FRAMES_OFFSET + 6400 * (12 + 2 * 255)


def test_many_kills_change_nothing_with_a_skip():
    skip = ("--skip", "12800")
    for name in ("late.raw", "late_killed.raw"):
        shutil.copyfile("original", name)
    run("reduce", "late.raw", "late.red", *skip)

    reduce_with_kills(
        "late_killed.raw", "late_killed.red", *skip,
        final_size=size_of("late.red"), parts=20, longest_delay=0,
    )
    assert are_same("late_killed.red", "late.red")
    assert are_same("late_killed.raw", "late.raw")
    assert data_ranges("late_killed.raw") == data_ranges("late.raw")


def test_a_recording_that_takes_the_name_stops_a_simulation():
    run("simulate", "real.raw", "--frames", "100", "--seed", "7")
    for put in (os.rename, shutil.copyfile):
        folder = put.__name__
        os.mkdir(folder)
        shutil.copyfile("real.raw", "arriving.raw")
        simulate = command("simulate", f"{folder}/n.raw", "--frames", "100000")
        process = subprocess.Popen(simulate, stderr=subprocess.PIPE)
        while not any(size_of(f"{folder}/{name}") for name in os.listdir(folder)):
            assert process.poll() is None
            time.sleep(0.001)

        process.send_signal(signal.SIGSTOP)
        put("arriving.raw", f"{folder}/n.raw")
        process.send_signal(signal.SIGCONT)
        assert process.wait() == 1 and b"already exists" in process.stderr.read()
        assert are_same(f"{folder}/n.raw", "real.raw")
        assert os.listdir(folder) == ["n.raw"]


run("simulate", "original", "--frames", "64000", "--channels", "255")
shutil.copyfile("original", "calm.raw")
run("reduce", "calm.raw", "calm.red")

test_the_sky_and_its_bursts_are_recovered()
test_the_map_agrees_with_the_kernel()
test_many_kills_change_nothing()
test_a_new_recording_under_the_same_name_is_left_alone()
test_a_hole_far_into_the_file_rules_out_starting_over()
test_an_eaten_file_with_no_checkpoint_does_not_pass_for_new()
test_holes_that_are_only_zeros_do_not_stop_a_reduction()
test_a_night_is_not_read_ahead_for_a_hole_before_its_frames()
test_a_start_of_zeros_can_be_skipped_after_it_has_stopped_a_run()
test_many_kills_change_nothing_with_a_skip()
test_a_recording_that_takes_the_name_stops_a_simulation()
