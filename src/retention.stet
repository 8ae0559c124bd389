// Decides which bytes of the raw file can be freed.
//
// The frames around each burst are held, and so are those around all that isn't averaged yet. A
// *gap* is what lies between two held stretches: gap i comes just before burst i, and the last one
// comes after every burst. A gap can be freed, apart from the calibrations that its two neighbors
// use.
import ./progress { Progress }
import ./recording { Recording, block_size, frames_offset }
import ./span { Span, are_apart }

spec fn is_near(frame: Int, other: Int, reach: Int) -> Bool { -reach <= frame - other <= reach }

// Whether the frame is a calibration that surrounds some frame within `reach` of `center`.
spec fn calibrates(recording: Recording, frame: Int, center: Int, reach: Int) -> Bool {
  frame % recording.period == 0 and is_near(frame, center, reach + recording.period - 1)
}

spec fn average_needs(progress: Progress, pending: Int, frame: Int) -> Bool {
  is_near(frame, pending, progress.recipe.neighbors)
    or calibrates(progress.recording, frame, pending, 0)
}

spec fn burst_needs(progress: Progress, burst: Int, frame: Int) -> Bool {
  margin = progress.recipe.margin
  is_near(frame, burst, margin) or calibrates(progress.recording, frame, burst, margin)
}

// Any frame that isn't averaged yet may turn out to be a burst.
pub spec fn is_spare(progress: Progress, frame: Int) -> Bool {
  every burst in progress.bursts { not burst_needs(progress, burst, frame) }
    and every pending in progress.averaged..progress.recording.frames {
      not average_needs(progress, pending, frame) and not burst_needs(progress, pending, frame)
    }
}

// A frame that's spare stays so, whatever the later windows find.
pub proof fn stays_spare(earlier: Progress, later: Progress, frame: Int) {
  require later.recording == earlier.recording, later.recipe == earlier.recipe
  require later.averaged >= earlier.averaged
  require every burst in later.bursts { earlier.bursts.has(burst) or burst >= earlier.averaged }

  claim if is_spare(earlier, frame) { is_spare(later, frame) }
}

// Whether these bytes all belong to spare frames.
pub spec fn may_free(progress: Progress, bytes: Span) -> Bool {
  frames_offset <= bytes.start < bytes.end <= progress.recording.file_size()
    and every frame in 0..progress.recording.frames {
      if bytes.start < progress.recording.offset_of(frame + 1)
          and progress.recording.offset_of(frame) < bytes.end {
        is_spare(progress, frame)
      }
    }
}

// Returns the byte ranges to free, in order, from `first_gap` on.
pub fn holes(progress: Progress, first_gap: Size = 0) -> List<Span> {
  claim every hole in result { may_free(progress, hole) }
  claim are_apart(result)

  var found = List<Span>()
  for index in first_gap..progress.bursts.size + 1 {
    invariant are_apart(found)
    invariant every hole in found {
      index > 0 and hole.end <= progress.recording.offset_of(gap_end(progress, index - 1))
    }

    runs = spare_runs(progress, index)
    for at, run in runs {
      invariant are_apart(found)
      invariant every hole in found {
        hole.end <= progress.recording.offset_of(gap_end(progress, index))
          and every later in runs[at..] { hole.end < progress.recording.offset_of(later.start) }
      }

      hole = whole_blocks(progress.recording, run)
      if not hole.is_empty() { found.push(hole) }
    }
  }

  found
}

spec fn gap_end(progress: Progress, index: Int) -> Int {
  progress.bursts.get(index) else progress.recording.frames
}

spec fn are_in_order(runs: [Span]) -> Bool {
  every j in 0..runs.size {
    every i in 0..j { runs[i].end < runs[j].start }
  }
}

// Later windows can't change the gaps before this one.
pub fn first_open_gap(progress: Progress) -> Size {
  held_from = frontier(progress)
  progress.bursts.partition_point(burst => burst - progress.recipe.margin <= held_from)
}

// Where the stretch that's held for unfinished work begins. It's negative at first.
fn frontier(progress: Progress) -> Int {
  if progress.is_complete() { return progress.recording.frames }

  progress.averaged - max(progress.recipe.neighbors, progress.recipe.margin)
}

fn gap_at(progress: Progress, index: Size) -> Span {
  require index <= progress.bursts.size

  var gap = Span { start: 0, end: frontier(progress) }
  if index > 0 {
    gap.start = progress.bursts[index - 1] + progress.recipe.margin + 1
  }

  if index < progress.bursts.size {
    gap.end = min(gap.end, progress.bursts[index] - progress.recipe.margin)
  }

  gap
}

// Returns the runs of spare frames in one gap. Some may be empty.
fn spare_runs(progress: Progress, index: Size) -> List<Span> {
  require index <= progress.bursts.size
  claim every run in result {
    0 <= run.start <= run.end <= progress.recording.frames
      and every frame in run.start..run.end { is_spare(progress, frame) }
  }

  claim are_in_order(result)
  claim every run in result {
    (index == 0 or gap_end(progress, index - 1) < run.start) and run.end <= gap_end(progress, index)
  }

  gap = gap_at(progress, index)
  if gap.is_empty() { [] } else { split_at_calibrations(progress.recording, gap) }
}

// Leaves out the calibrations that frames outside the gap use.
fn split_at_calibrations(recording: Recording, gap: Span) -> List<Span> {
  require 0 <= gap.start < gap.end <= recording.frames
  claim every run in result {
    gap.start <= run.start <= run.end <= gap.end and every frame in run.start..run.end {
      if frame % recording.period == 0 {
        (gap.start == 0 or frame - recording.period >= gap.start - 1)
          and (gap.end == recording.frames or frame + recording.period <= gap.end)
      }
    }
  }

  claim are_in_order(result)

  var runs = List<Span>(), rest = gap
  if gap.start > 0 {
    split_off(edit runs, edit rest, recording.calibration_after(gap.start - 1))
  }

  if gap.end < recording.frames {
    split_off(edit runs, edit rest, recording.calibration_before(gap.end))
  }

  runs + [rest]
}

fn split_off(edit runs: List<Span>, edit rest: Span, held: Int) {
  if rest.has(held) {
    runs.push(Span { start: rest.start, end: held })
    rest.start = held + 1
  }
}

// Returns the bytes of the blocks that lie wholly inside these frames.
fn whole_blocks(recording: Recording, frames: Span) -> Span {
  end = recording.offset_of(frames.end)
  Span {
    start: recording.offset_of(frames.start).round_up(block_size),
    end: end - end % block_size,
  }
}
