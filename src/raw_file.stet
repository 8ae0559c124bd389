// An open raw file.
import io
import ./problem { Problem }
import ./recording { Recording, header_size }
import ./span { Span }
import ./spectra { Spectra }

pub type RawFile { file: io.File, pub readonly recording: Recording }

pub fn RawFile.open_to_read(path: Path) -> RawFile { RawFile.of(io.open(path)) }

fn RawFile.of(take file: io.File) -> RawFile {
  header = file.read_exact(0, header_size) else fail Problem.not_a_recording
  recording = Recording.decode(header) else fail Problem.not_a_recording
  size = file.size()
  if size != recording.file_size() { fail Problem.wrong_size(recording.file_size(), size) }

  RawFile { file, recording }
}

pub fn RawFile.read_frames(self, frames: Span) -> Spectra {
  require 0 <= frames.start < frames.end <= @recording.frames

  stored = @read_bytes(@recording.offset_of(frames.start), frames.size() * @recording.frame_size())
  Spectra.decode(@recording, frames, stored)
}

pub fn RawFile.read_frame(self, frame: Int) -> Spectra {
  @read_frames(Span { start: frame, end: frame + 1 })
}

// The size was checked on opening, so the file only ends early if another program has cut it.
fn RawFile.read_bytes(self, offset: Int, size: Int) -> List<u8> {
  @file.read_exact(offset, size) else fail @file.error(:changed)
}
