"""Spells out both files from FORMATS.md alone. It's kept apart from the program's own encoders."""
import struct
import zlib

BLOCK_SIZE = 4096
FRAMES_OFFSET = 3 * BLOCK_SIZE
PLAIN_HEADER_SIZE = 54  # A reduced file's, with no search and no skip.


def sealed(contents):
    return contents + struct.pack("<I", zlib.crc32(contents))


def raw_header(identity, frames, channels, period, calibrator):
    return sealed(b"NIBRAW01" + struct.pack("<QIHHH", identity, frames, channels, period, calibrator))


def raw_frame(number, spectrum):
    return sealed(b"FRAM" + struct.pack(f"<I{len(spectrum)}H", number, *spectrum))


def record(tag, body):
    return sealed(tag + struct.pack("<I", len(body)) + body)


def write_night(path, header, spectra):
    with open(path, "wb") as file:
        file.write(header.ljust(FRAMES_OFFSET, b"\0"))
        for number, spectrum in enumerate(spectra):
            file.write(raw_frame(number, spectrum))


def write_level_night(path, frames, channels, spikes):
    """Writes a level sky with one calibration, and returns its header."""
    def spectrum(frame):
        return [900 if (frame, channel) in spikes else 100 for channel in range(channels)]

    header = raw_header(1, frames, channels, 65535, 1000)
    write_night(path, header, map(spectrum, range(frames)))
    return header
