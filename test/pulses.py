#!/usr/bin/env python3
"""Checks the built program's search against the rules in exact fractions, and under real kills."""
import os
import shutil
from fractions import Fraction

from encoders import FRAMES_OFFSET, write_level_night
from helpers import are_same, read, reduce_with_kills, run, search, size_of, table


def delays(channels, sweep, first_mhz, last_mhz):
    step = Fraction(last_mhz - first_mhz, channels - 1)
    lags = [1 / (first_mhz + step * channel) ** 2 for channel in range(channels)]
    least, most = min(lags), max(lags)
    return [round(sweep * (lag - least) / (most - least)) for lag in lags]


def test_every_channel_is_found_at_its_exact_delay():
    cases = [(1000, 8, 856, 1712), (1000, 40, 1712, 856), (777, 200, 400, 800), (300, 4096, 65535, 65534)]
    for channels, sweep, *band in cases:
        track = delays(channels, sweep, *band)
        raw, reduced = f"{sweep}.raw", f"{sweep}.red"
        spikes = {(200 + lag, channel) for channel, lag in enumerate(track)}
        write_level_night(raw, sweep + 300, channels, spikes)
        run("reduce", raw, reduced, "--burst", 100, *search(sweep, *band))
        assert table("pulses", reduced) == [(200, 201 + sweep, 200, sweep, channels)]


def test_many_kills_lose_no_pulse_and_change_nothing():
    options, frame_size = search(700, 856, 1712), 12 + 2 * 255
    run("simulate", "original", "--frames", 64000, "--channels", 255, *search(600, 856, 1712))
    shutil.copyfile("original", "calm.raw")
    run("reduce", "calm.raw", "calm.red", *options)
    pulses = table("pulses", "calm.red")
    assert [round(pulse[2], -2) for pulse in pulses] == list(range(2500, 64000, 5000))
    assert os.stat("calm.raw").st_blocks * 512 < os.path.getsize("original") / 4

    def check_pulses_are_kept():
        for start, end, *_ in pulses:
            margins = (start - 100, end + 100)
            calibrations = (margins[0] // 500 * 500, -(-(margins[1] - 1) // 500) * 500)
            for frames in [margins] + [(frame, frame + 1) for frame in calibrations]:
                offsets = [FRAMES_OFFSET + frame * frame_size for frame in frames]
                assert read("killed.raw", *offsets) == read("original", *offsets)

    shutil.copyfile("original", "killed.raw")
    reduce_with_kills(
        "killed.raw", "killed.red", *options,
        final_size=size_of("calm.red"), parts=20, check=check_pulses_are_kept,
    )
    assert are_same("killed.red", "calm.red")
    assert are_same("killed.raw", "calm.raw")


test_every_channel_is_found_at_its_exact_delay()
test_many_kills_lose_no_pulse_and_change_nothing()
