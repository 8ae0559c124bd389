// The map of what's left of a raw file.
import ./recording { Recording, frames_offset }
import ./span { Span }

// A range of bytes between holes, and the whole frames in it, if there are any.
pub data Survivor { bytes: Span, frames: Span }

// The holes have to be in order.
pub fn between(recording: Recording, holes: [Span]) -> List<Survivor> {
  var kept = List<Span>(), start = 0
  for hole in holes {
    kept.push(Span { start, end: hole.start })
    start = hole.end
  }

  if start < recording.file_size() { kept.push(Span { start, end: recording.file_size() }) }
  kept.map(bytes => Survivor { bytes, frames: whole_frames(recording, bytes) })
}

fn whole_frames(recording: Recording, bytes: Span) -> Span {
  start = max(bytes.start - frames_offset, 0).ceil_div(recording.frame_size())
  end = (bytes.end - frames_offset) / recording.frame_size()
  if start < end { Span { start, end } } else { Span { start: 0, end: 0 } }
}
