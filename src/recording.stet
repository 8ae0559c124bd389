// The layout of a raw file, which FORMATS.md describes.
import ./checksum
import ./span { Span }

pub type FrameCount = Int where 1 <= it <= 0xffff_ffff
pub type ChannelCount = Int where 1 <= it <= 0xffff
pub type Period = Int where 2 <= it <= 0xffff
pub type Millikelvin = Int where 1 <= it <= 0xffff

// What a raw file's header says.
pub data Recording {
  id: u64,
  frames: FrameCount,
  channels: ChannelCount,
  period: Period,  // Every frame whose number is a multiple of this is a calibration.
  calibrator: Millikelvin,
}

// A file system gives space back in whole blocks.
pub const block_size = 4096

// The header and the two copies of the checkpoint have a block each, so that a torn write of one
// can't harm another.
pub const frames_offset = 3 * block_size

pub const header_size = 30
const header_marker = "NIBRAW01"
const frame_marker = "FRAM"
const samples_offset = 8

pub fn Recording.frame_size(self) -> Int { samples_offset + 2 * @channels + checksum.size }

pub fn Recording.offset_of(self, frame: Int) -> Int { frames_offset + frame * @frame_size() }

pub fn Recording.file_size(self) -> Int { @offset_of(@frames) }

// The frames that have any part in the block that begins at this offset.
pub fn Recording.frames_in_block(self, offset: Int) -> Span {
  start = offset - frames_offset
  Span { start: start / @frame_size(), end: (start + block_size).ceil_div(@frame_size()) }
}

pub fn Recording.is_calibration(self, frame: Int) -> Bool { frame % @period == 0 }

// The nearest calibration at or before the frame.
pub fn Recording.calibration_before(self, frame: Int) -> Int { frame - frame % @period }

// The nearest calibration at or after the frame, or the last one if the recording ends first.
pub fn Recording.calibration_after(self, frame: Int) -> Int {
  earlier = @calibration_before(frame)
  if earlier < frame and earlier + @period < @frames { earlier + @period } else { earlier }
}

// These frames, and the recorded ones that are within `reach` of them.
pub fn Recording.around(self, frames: Span, reach: Int) -> Span {
  Span { start: max(frames.start - reach, 0), end: min(frames.end + reach, @frames) }
}

pub fn Recording.encode(self) -> List<u8> {
  var header = copy header_marker.bytes
  header.put_le64(@id)
  header.put_le32(u32(@frames))
  header.put_le16(u16(@channels))
  header.put_le16(u16(@period))
  header.put_le16(u16(@calibrator))
  checksum.seal(header)
}

pub fn Recording.decode(stored: [u8]) -> Recording? {
  header = try checksum.verified(stored)
  fields = try header.strip_prefix(header_marker)
  Recording {
    id: try fields.le64(0),
    frames: try FrameCount.of(try fields.le32(8)),
    channels: try ChannelCount.of(try fields.le16(12)),
    period: try Period.of(try fields.le16(14)),
    calibrator: try Millikelvin.of(try fields.le16(16)),
  }
}

pub fn encode_frame(frame: Int, spectrum: [u16]) -> List<u8> {
  var stored = copy frame_marker.bytes
  stored.put_le32(u32(frame))
  for sample in spectrum { stored.put_le16(sample) }
  checksum.seal(stored)
}

pub spec fn is_frame(frame: Int, stored: [u8]) -> Bool {
  opaque

  stored.starts_with(frame_marker)
    and stored.size >= 12
    and little_endian(stored[4..8]) == frame
    and checksum.is_sealed(stored)
}

pub spec fn is_spectrum_of(stored: [u8], spectrum: [u16]) -> Bool {
  stored.size == 12 + 2 * spectrum.size and every channel, sample in spectrum {
    sample == Int(stored[8 + 2 * channel]) + 256 * Int(stored[9 + 2 * channel])
  }
}

// Fills in the spectrum and returns true only if the bytes are this very frame, intact. A hole
// reads as zeros, which spoil the marker or the checksum.
pub fn decode_frame(frame: Int, stored: [u8], edit spectrum: [u16]) -> Bool {
  require stored.size == samples_offset + 2 * spectrum.size + checksum.size

  claim if stored.all(byte => byte == 0) { not result }
  claim result == is_frame(frame, stored)
  claim if result { is_spectrum_of(stored, spectrum) }

  if not stored.starts_with(frame_marker) or Int(stored.load_le32(4)) != frame { return false }
  if checksum.verified(stored) is none { return false }

  for channel in 0..spectrum.size {
    spectrum[channel] = stored.load_le16(samples_offset + 2 * channel)
  }

  true
}
