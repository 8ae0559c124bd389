# File formats
Numbers are unsigned and little-endian. A CRC is zlib's CRC-32, as a u32, of all the bytes before it in the same header, frame or record. A range includes its start and not its end.

## The raw file
| Offset | Contents |
|-|-|
| 0 | The header, and then zeros |
| 4096, 8192 | Two copies of the reducer's checkpoint. The recorder writes zeros here |
| 12288 | The frames, back to back, to the end of the file |

The header:

| Type | Field |
|-|-|
| 8 bytes | `NIBRAW01` |
| u64 | An id that tells this recording from others, such as its starting time |
| u32 | The number of frames, at least 1 |
| u16 | The number of channels, at least 1 |
| u16 | The calibration period, at least 2. Frames 0, period, 2 × period and so on measure the calibrator, and the others measure the sky |
| u16 | The calibrator's temperature in millikelvin, at least 1 |
| u32 | CRC |

A frame:

| Type | Field |
|-|-|
| 4 bytes | `FRAM` |
| u32 | The frame's number, from 0 |
| u16 for each channel | The power that was measured |
| u32 | CRC |

A checkpoint:

| Type | Field |
|-|-|
| 4 bytes | `CKPT` |
| u64 | How many bytes of the reduced file have been synced |
| u64 | The CRC-64 of those bytes, as xz computes it |
| u32 | CRC |

## The reduced file
It begins with a header:

| Type | Field |
|-|-|
| 8 bytes | `NIBRED01`, or `NIBRED02` if it was made with a search. With `--skip` above 0, they're `NIBRED03` and `NIBRED04` |
| 30 bytes | The raw file's header |
| 4 × u16 | `--window`, `--neighbors`, `--threshold` and `--burst` |
| u32 | `--margin` |
| 3 × u16 | Only with a search: `--sweep`, `--first-mhz` and `--last-mhz` |
| u32 | Only if it's above 0: `--skip`, which is a multiple of `--window` and below the number of frames |
| u32 | CRC |

Records follow. Each has a tag of 4 bytes, its body's size as a u32, the body and a CRC.

| Tag | How many | Body |
|-|-|-|
| `AVGS` | One for each window, in order, from frame `--skip` on | Its start and end frames (2 × u32). For each channel, the average in millikelvin (u32) and the number of samples in it (u16). With a search, its arrivals. Then each burst's frame (u32) |
| `KEPT` | One for each stretch of the raw file that survives, in order | Its start and end offsets (2 × u64), and the start and end of the whole frames in it (2 × u32), which are 0 if there are none |
| `DONE` | One, at the end of a finished file | Empty |

A window's arrivals begin with a count (u16) of its arrival frames that have hits. For each, in order, follow the frame (u32), its best sweep, that score, and its longest sweep that hits (3 × u16). The best sweep is the smallest of those with the highest score.
