#!/usr/bin/env python3
"""Builds both files from FORMATS.md alone, so that a slip shared by a writer and its reader shows."""
import os
import struct
import subprocess
import zlib


def sealed(contents):
    return contents + struct.pack("<I", zlib.crc32(contents))


def record(tag, body):
    return sealed(tag + struct.pack("<I", len(body)) + body)


def crc64(contents):
    register = ones = (1 << 64) - 1
    for byte in contents:
        register ^= byte
        for _ in range(8):
            register = (register >> 1) ^ (0xC96C5795D7870F42 if register & 1 else 0)
    return register ^ ones


assert crc64(b"123456789") == 0x995DC9BBDF1939FA

# Channel 0 has a spike in frame 3. In channel 1, both averages fall halfway between two numbers.
spectra = [(100, 2000), (200, 1001), (210, 1001), (900, 1001), (220, 1003), (200, 1003)]
header = sealed(b"NIBRAW01" + struct.pack("<QIHHH", 0x0102030405060708, 6, 2, 9, 1000))
frames = b"".join(
    sealed(b"FRAM" + struct.pack("<IHH", number, *spectrum))
    for number, spectrum in enumerate(spectra)
)
with open("raw", "wb") as file:
    file.write(header.ljust(12288, b"\0") + frames)

options = "--window 4 --neighbors 3 --threshold 60 --burst 50 --margin 70000".split()
subprocess.check_output([os.environ["PROGRAM"], "reduce", "raw", "reduced", *options])

expected = (
    sealed(b"NIBRED01" + header + struct.pack("<HHHHI", 4, 3, 60, 50, 70000))
    + record(b"AVGS", struct.pack("<II IH IH I", 0, 4, 2050, 2, 500, 3, 3))
    + record(b"AVGS", struct.pack("<II IH IH", 4, 6, 2100, 2, 502, 2))
    + record(b"KEPT", struct.pack("<QQII", 0, 12288 + len(frames), 0, 6))
    + record(b"DONE", b"")
)
with open("reduced", "rb") as file:
    assert file.read() == expected

checkpoint = sealed(b"CKPT" + struct.pack("<QQ", len(expected), crc64(expected)))
blocks = b"".join(block.ljust(4096, b"\0") for block in (header, checkpoint, checkpoint))
with open("raw", "rb") as file:
    assert file.read() == blocks + frames

# The same night without its first window, and then with a search too.
for marker, search in [(b"NIBRED03", ()), (b"NIBRED04", (2, 700, 300))]:
    with open("raw", "wb") as file:
        file.write(header.ljust(12288, b"\0") + frames)

    names = ("--sweep", "--first-mhz", "--last-mhz")
    more = ["--skip=4"] + [f"{name}={value}" for name, value in zip(names, search)]
    subprocess.check_output([os.environ["PROGRAM"], "reduce", "raw", marker, *options, *more])

    recipe = struct.pack(f"<HHHHI {len(search)}H I", 4, 3, 60, 50, 70000, *search, 4)
    no_arrivals = struct.pack("<H", 0) if search else b""
    with open(marker, "rb") as file:
        assert file.read() == (
            sealed(marker + header + recipe)
            + record(b"AVGS", struct.pack("<II IH IH", 4, 6, 2100, 2, 502, 2) + no_arrivals)
            + record(b"KEPT", struct.pack("<QQII", 0, 12288 + len(frames), 0, 6))
            + record(b"DONE", b"")
        )
