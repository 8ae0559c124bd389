#!/usr/bin/env python3
"""Checks the built program's search against the rules in exact fractions, and under real kills."""
import os
import shutil
import struct
import zlib
from fractions import Fraction

from helpers import are_same, read, reduce_with_kills, run, search, size_of, table

FRAMES_OFFSET = 12288


def sealed(contents):
    return contents + struct.pack("<I", zlib.crc32(contents))


def delays(channels, sweep, first_mhz, last_mhz):
    step = Fraction(last_mhz - first_mhz, channels - 1)
    lags = [1 / (first_mhz + step * channel) ** 2 for channel in range(channels)]
    least, most = min(lags), max(lags)
    return [round(sweep * (lag - least) / (most - least)) for lag in lags]


def write_night(path, frames, channels, spikes):
    """Writes a level sky with one calibration, and returns its header."""
    header = sealed(b"NIBRAW01" + struct.pack("<QIHHH", 1, frames, channels, 65535, 1000))
    with open(path, "wb") as file:
        file.write(header.ljust(FRAMES_OFFSET, b"\0"))
        for frame in range(frames):
            spectrum = [900 if (frame, channel) in spikes else 100 for channel in range(channels)]
            file.write(sealed(b"FRAM" + struct.pack(f"<I{channels}H", frame, *spectrum)))
    return header


def test_a_searched_file_is_as_formats_md_says():
    # The track from frame 1 hits with sweeps of 2 and 3, and frame 6 is a burst.
    header = write_night("small.raw", 12, 2, {(1, 0), (3, 1), (4, 1), (6, 0), (6, 1)})
    run("reduce", "small.raw", "small.red", "--window", 8, "--burst", 100, *search(4, 700, 300))

    def record(tag, body):
        return sealed(tag + struct.pack("<I", len(body)) + body)

    assert read("small.red") == (
        sealed(b"NIBRED02" + header + struct.pack("<HHHHI HHH", 8, 16, 50, 100, 100, 4, 700, 300))
        + record(b"AVGS", struct.pack("<II IH IH H IHHH I", 0, 8, 1000, 5, 1000, 4, 1, 1, 2, 2, 3, 6))
        + record(b"AVGS", struct.pack("<II IH IH H", 8, 12, 1000, 4, 1000, 4, 0))
        + record(b"KEPT", struct.pack("<QQII", 0, FRAMES_OFFSET + 12 * 16, 0, 12))
        + record(b"DONE", b"")
    )


def test_every_channel_is_found_at_its_exact_delay():
    cases = [(1000, 8, 856, 1712), (1000, 40, 1712, 856), (777, 200, 400, 800), (300, 4096, 65535, 65534)]
    for channels, sweep, *band in cases:
        track = delays(channels, sweep, *band)
        raw, reduced = f"{sweep}.raw", f"{sweep}.red"
        write_night(raw, sweep + 300, channels, {(200 + lag, at) for at, lag in enumerate(track)})
        run("reduce", raw, reduced, "--burst", 100, *search(sweep, *band))
        assert table("pulses", reduced) == [(200, 201 + sweep, 200, sweep, channels)]


def test_many_kills_lose_no_pulse_and_change_nothing():
    options, frame_size = search(700, 856, 1712), 12 + 2 * 255
    run("simulate", "original", "--frames", 64000, "--channels", 255, *search(600, 856, 1712))
    shutil.copyfile("original", "calm.raw")
    run("reduce", "calm.raw", "calm.red", *options)
    pulses = table("pulses", "calm.red")
    assert [round(pulse[2], -2) for pulse in pulses] == list(range(2500, 64000, 5000))
    assert os.stat("calm.raw").st_blocks * 512 < os.path.getsize("original") / 4

    def check_pulses_are_kept():
        for start, end, *_ in pulses:
            margins = (start - 100, end + 100)
            calibrations = (margins[0] // 500 * 500, -(-(margins[1] - 1) // 500) * 500)
            for frames in [margins] + [(frame, frame + 1) for frame in calibrations]:
                offsets = [FRAMES_OFFSET + frame * frame_size for frame in frames]
                assert read("killed.raw", *offsets) == read("original", *offsets)

    shutil.copyfile("original", "killed.raw")
    reduce_with_kills(
        "killed.raw", "killed.red", *options,
        final_size=size_of("calm.red"), parts=20, check=check_pulses_are_kept,
    )
    assert are_same("killed.red", "calm.red")
    assert are_same("killed.raw", "calm.raw")


test_a_searched_file_is_as_formats_md_says()
test_every_channel_is_found_at_its_exact_delay()
test_many_kills_lose_no_pulse_and_change_nothing()
