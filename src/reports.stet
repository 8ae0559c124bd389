// The commands that only read. Each prints CSV.
import ./problem { Problem }
import ./raw_file { RawFile }
import ./span { Span }

pub fn print_frames(raw_path: Path, frames: Span) {
  raw = RawFile.open_to_read(raw_path)
  if not (0 <= frames.start < frames.end <= raw.recording.frames) {
    fail Problem.no_such_frames(raw.recording.frames)
  }

  Console.print("frame,kind,channel,power")
  for frame in frames.start..frames.end {
    kind = if raw.recording.is_calibration(frame) { "calibration" } else { "sky" }
    for channel, power in raw.read_frame(frame).at(frame) {
      Console.print("{frame},{kind},{channel},{power}")
    }
  }
}
