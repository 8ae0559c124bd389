// The map of what's left of a raw file.
import ./progress { Progress }
import ./recording { Recording, frames_offset }
import ./retention
import ./span { Span, are_apart, covers }

// A range of bytes between holes, and the whole frames in it, if there are any.
pub data Survivor { bytes: Span, frames: Span }

pub spec fn is_listed(map: [Survivor], offset: Int) -> Bool {
  any survivor in map { survivor.bytes.has(offset) }
}

// Whether its frames are just those that lie wholly in its bytes.
pub spec fn names_its_frames(recording: Recording, survivor: Survivor) -> Bool {
  every frame: Int {
    survivor.frames.has(frame)
      == (0 <= frame < recording.frames
        and survivor.bytes.start <= recording.offset_of(frame)
        and recording.offset_of(frame + 1) <= survivor.bytes.end)
  }
}

// What's left once all that this progress allows has been freed.
pub fn map_of(progress: Progress) -> List<Survivor> {
  between(progress.recording, retention.holes(progress))
}

fn between(recording: Recording, holes: [Span]) -> List<Survivor> {
  proved require are_apart(holes)
  proved require every hole in holes { 0 < hole.start and hole.end <= recording.file_size() }

  claim every offset: Int {
    is_listed(result, offset) == (0 <= offset < recording.file_size() and not covers(holes, offset))
  }

  claim are_apart(result.map(survivor => survivor.bytes))
  claim every survivor in result { names_its_frames(recording, survivor) }

  var kept = List<Span>(), start = 0
  for done, hole in holes {
    invariant start == if done == 0 { 0 } else { holes[done - 1].end }
    invariant are_apart(kept) and every bytes in kept { 0 <= bytes.start and bytes.end < start }
    invariant every offset: Int {
      covers(kept, offset) == (0 <= offset < start and not covers(holes[..done], offset))
    }

    kept.push(Span { start, end: hole.start })
    start = hole.end
  }

  if start < recording.file_size() { kept.push(Span { start, end: recording.file_size() }) }
  kept.map(bytes => Survivor { bytes, frames: whole_frames(recording, bytes) })
}

fn whole_frames(recording: Recording, bytes: Span) -> Span {
  proved require 0 <= bytes.start < bytes.end <= recording.file_size()
  claim names_its_frames(recording, Survivor { bytes, frames: result })

  start = max(bytes.start - frames_offset, 0).ceil_div(recording.frame_size())
  end = (bytes.end - frames_offset) / recording.frame_size()
  if start < end { Span { start, end } } else { Span { start: 0, end: 0 } }
}
