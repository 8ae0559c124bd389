#!/usr/bin/env python3
"""Builds both files from FORMATS.md alone, so that a slip shared by a writer and its reader shows."""
import struct

from encoders import (
    BLOCK_SIZE, FRAMES_OFFSET, raw_frame, raw_header, record, sealed, write_level_night, write_night,
)
from helpers import read, run, search

# Channel 0 has a spike in frame 3. In channel 1, both averages fall halfway between two numbers.
SPECTRA = [(100, 2000), (200, 1001), (210, 1001), (900, 1001), (220, 1003), (200, 1003)]
HEADER = raw_header(0x0102030405060708, 6, 2, 9, 1000)
FRAMES = b"".join(raw_frame(number, spectrum) for number, spectrum in enumerate(SPECTRA))
OPTIONS = "--window 4 --neighbors 3 --threshold 60 --burst 50 --margin 70000".split()


def crc64(contents):
    register = ones = (1 << 64) - 1
    for byte in contents:
        register ^= byte
        for _ in range(8):
            register = (register >> 1) ^ (0xC96C5795D7870F42 if register & 1 else 0)
    return register ^ ones


def ending(frames):
    """The last records of a night of two channels, if none of it was freed."""
    kept = struct.pack("<QQII", 0, FRAMES_OFFSET + 16 * frames, 0, frames)
    return record(b"KEPT", kept) + record(b"DONE", b"")


def test_a_plain_file_and_its_checkpoint():
    write_night("raw", HEADER, SPECTRA)
    run("reduce", "raw", "plain", *OPTIONS)

    expected = (
        sealed(b"NIBRED01" + HEADER + struct.pack("<HHHHI", 4, 3, 60, 50, 70000))
        + record(b"AVGS", struct.pack("<II IH IH I", 0, 4, 2050, 2, 500, 3, 3))
        + record(b"AVGS", struct.pack("<II IH IH", 4, 6, 2100, 2, 502, 2))
        + ending(6)
    )
    assert read("plain") == expected

    checkpoint = sealed(b"CKPT" + struct.pack("<QQ", len(expected), crc64(expected)))
    blocks = b"".join(block.ljust(BLOCK_SIZE, b"\0") for block in (HEADER, checkpoint, checkpoint))
    assert read("raw") == blocks + FRAMES


def test_a_searched_file():
    # The track from frame 1 hits with sweeps of 2 and 3, and frame 6 is a burst.
    header = write_level_night("raw", 12, 2, {(1, 0), (3, 1), (4, 1), (6, 0), (6, 1)})
    run("reduce", "raw", "searched", "--window", 8, "--burst", 100, *search(4, 700, 300))

    assert read("searched") == (
        sealed(b"NIBRED02" + header + struct.pack("<HHHHI HHH", 8, 16, 50, 100, 100, 4, 700, 300))
        + record(b"AVGS", struct.pack("<II IH IH H IHHH I", 0, 8, 1000, 5, 1000, 4, 1, 1, 2, 2, 3, 6))
        + record(b"AVGS", struct.pack("<II IH IH H", 8, 12, 1000, 4, 1000, 4, 0))
        + ending(12)
    )


def test_a_file_without_its_first_window_and_then_with_a_search_too():
    for marker, band in [(b"NIBRED03", ()), (b"NIBRED04", (2, 700, 300))]:
        write_night("raw", HEADER, SPECTRA)
        names = ("--sweep", "--first-mhz", "--last-mhz")
        more = ["--skip=4"] + [f"{name}={value}" for name, value in zip(names, band)]
        run("reduce", "raw", marker, *OPTIONS, *more)

        recipe = struct.pack(f"<HHHHI {len(band)}H I", 4, 3, 60, 50, 70000, *band, 4)
        no_arrivals = struct.pack("<H", 0) if band else b""
        assert read(marker) == (
            sealed(marker + HEADER + recipe)
            + record(b"AVGS", struct.pack("<II IH IH", 4, 6, 2100, 2, 502, 2) + no_arrivals)
            + ending(6)
        )


assert crc64(b"123456789") == 0x995DC9BBDF1939FA

test_a_plain_file_and_its_checkpoint()
test_a_searched_file()
test_a_file_without_its_first_window_and_then_with_a_search_too()
