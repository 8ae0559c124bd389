// Decides which bytes of the raw file can be freed.
//
// An *event* is a run of frames that are in bursts or pulses. The frames around each event are
// held, and so are those around the frames that are still pending. A *gap* is what lies between two
// held stretches: gap i comes just before event i, and the last one comes after every event. A gap
// can be freed, apart from the calibrations that its two neighbors use.
import ./progress { Progress, is_eventful }
import ./recording { Recording, block_size, frames_offset }
import ./span { Span, are_apart, covers }

spec fn is_near(frame: Int, other: Int, reach: Int) -> Bool { -reach <= frame - other <= reach }

// Whether the frame is a calibration that surrounds some frame within `reach` of `center`.
spec fn calibrates(recording: Recording, frame: Int, center: Int, reach: Int) -> Bool {
  frame % recording.period == 0 and is_near(frame, center, reach + recording.period - 1)
}

spec fn average_needs(progress: Progress, pending: Int, frame: Int) -> Bool {
  is_near(frame, pending, progress.recipe.neighbors)
    or calibrates(progress.recording, frame, pending, 0)
}

spec fn burst_or_pulse_needs(progress: Progress, kept: Int, frame: Int) -> Bool {
  margin = progress.recipe.margin
  is_near(frame, kept, margin) or calibrates(progress.recording, frame, kept, margin)
}

// Each frame of a pulse is kept as a burst is. Any pending frame may turn out to be a burst, or to
// be in a pulse.
pub spec fn is_spare(progress: Progress, frame: Int) -> Bool {
  every kept in 0..progress.recording.frames {
    if is_eventful(progress.bursts, progress.arrivals, kept) {
      not burst_or_pulse_needs(progress, kept, frame)
    }
  }
    and every pending in progress.first_pending..progress.recording.frames {
      not average_needs(progress, pending, frame)
        and not burst_or_pulse_needs(progress, pending, frame)
    }
}

pub spec fn are_all_needed(progress: Progress, frames: Span) -> Bool {
  every frame in frames.start..frames.end { not is_spare(progress, frame) }
}

// A frame that's spare stays so, whatever the later windows find.
pub proof fn stays_spare(earlier: Progress, later: Progress, frame: Int) {
  require later.recording == earlier.recording, later.recipe == earlier.recipe
  require later.first_pending >= earlier.first_pending
  require every burst in later.bursts {
    earlier.bursts.has(burst) or burst >= earlier.first_pending
  }

  require every arrival in later.arrivals {
    earlier.arrivals.has(arrival) or arrival.frame >= earlier.first_pending
  }

  claim if is_spare(earlier, frame) { is_spare(later, frame) }
}

// Whether these bytes all belong to spare frames.
pub spec fn may_free(progress: Progress, bytes: Span) -> Bool {
  frames_offset <= bytes.start < bytes.end <= progress.recording.file_size()
    and every frame in 0..progress.recording.frames {
      if bytes.start < progress.recording.offset_of(frame + 1)
          and progress.recording.offset_of(frame) < bytes.end {
        is_spare(progress, frame)
      }
    }
}

spec fn event_needs(progress: Progress, event: Span, frame: Int) -> Bool {
  period = progress.recording.period
  reach = progress.recipe.margin + if frame % period == 0 { period - 1 } else { 0 }
  event.start - reach <= frame < event.end + reach
}

// Exactly which frames are let go of. Until the end, it's a little stricter than `is_spare`, since
// it also holds the calibration before the first neighbor.
spec fn is_released(progress: Progress, frame: Int) -> Bool {
  period = progress.recording.period
  0 <= frame < frontier(progress)
    and (progress.is_complete() or frame % period != 0 or frame + period <= frontier(progress))
    and every event in progress.events { not event_needs(progress, event, frame) }
}

spec fn are_released(progress: Progress, frames: Span) -> Bool {
  frames.start < frames.end
    and every frame in frames.start..frames.end { is_released(progress, frame) }
}

// The frames that have any part in the same block as this byte.
spec fn block_frames(recording: Recording, offset: Size) -> Span {
  opaque

  claim offset < frames_offset or 0 <= result.start < result.end

  start = offset - offset % block_size - frames_offset
  Span {
    start: start / recording.frame_size(),
    end: (start + block_size - 1) / recording.frame_size() + 1,
  }
}

// Whether this byte is in a hole, once a run has got this far.
pub spec fn is_freed(progress: Progress, offset: Size) -> Bool {
  offset >= frames_offset and are_released(progress, block_frames(progress.recording, offset))
}

// Whether this byte is in this gap or a later one, if it's in any.
spec fn is_from_gap(progress: Progress, index: Int, offset: Size) -> Bool {
  block_frames(progress.recording, offset).start > event_before(progress, index)
}

// No later window takes back a hole, so the map never lists what an earlier step or run freed. And
// a step misses nothing by skipping the gaps that were closed before it.
pub proof fn step_is_enough(earlier: Progress, later: Progress) {
  require earlier.leads_to(later)

  claim every offset: Size {
    is_freed(later, offset)
      == (is_freed(earlier, offset) or covers(holes(later, first_open_gap(earlier)), offset))
  } by {
    closed_gaps_are_final(earlier, later, offset)
  }
}

proof fn closed_gaps_are_final(earlier: Progress, later: Progress, offset: Size) {
  require earlier.leads_to(later)

  claim if is_freed(later, offset) {
    is_freed(earlier, offset) or is_from_gap(later, first_open_gap(earlier), offset)
  }

  frames = block_frames(later.recording, offset)
  index = first_open_gap(earlier)
  if is_freed(later, offset) and not is_from_gap(later, index, offset) {
    // The block ends before this event's margin, which had already been passed.
    event = earlier.events[index - 1]
    prove not is_released(later, max(frames.start, event.start - later.recipe.margin))
  }
}

// Returns the byte ranges to free, in order, from `first_gap` on.
pub fn holes(progress: Progress, first_gap: Size = 0) -> List<Span> {
  claim every hole in result { may_free(progress, hole) }
  claim are_apart(result)
  claim every offset: Size {
    if covers(result, offset) { is_freed(progress, offset) }
  }

  claim every offset: Size {
    if is_freed(progress, offset) and is_from_gap(progress, first_gap, offset) {
      covers(result, offset)
    }
  }

  var found = List<Span>()
  for index in first_gap..progress.events.size + 1 {
    invariant every hole in found {
      may_free(progress, hole)
        and hole.end <= progress.recording.offset_of(event_before(progress, index))
    }

    invariant every offset: Size {
      if is_freed(progress, offset) and is_from_gap(progress, first_gap, offset) {
        covers(found, offset) or is_from_gap(progress, index, offset)
      }
    }

    found.append(holes_in_gap(progress, index))
  }

  found
}

fn holes_in_gap(progress: Progress, index: Size) -> List<Span> {
  require index <= progress.events.size

  claim are_apart(result)
  claim every hole in result {
    may_free(progress, hole)
      and progress.recording.offset_of(event_before(progress, index)) < hole.start
      and hole.end <= progress.recording.offset_of(event_before(progress, index + 1))
  }

  claim every offset: Size {
    if covers(result, offset) { is_freed(progress, offset) }
  }

  claim every offset: Size {
    if is_freed(progress, offset) and is_from_gap(progress, index, offset) {
      covers(result, offset) or is_from_gap(progress, index + 1, offset)
    }
  }

  blocks = spare_runs(progress, index).map(run => whole_blocks(progress.recording, run))
  prove are_in_order(blocks)
  blocks.filter(hole => not hole.is_empty())
}

// Where the event before this gap starts. The first gap follows none, and no gap follows the last.
spec fn event_before(progress: Progress, index: Int) -> Int {
  if index == 0 {
    -1
  } else {
    progress.events.get(index - 1)?.start else progress.recording.frames
  }
}

spec fn are_in_order(runs: [Span]) -> Bool {
  every j in 0..runs.size {
    every i in 0..j { runs[i].end < runs[j].start }
  }
}

spec fn any_contains(runs: [Span], frames: Span) -> Bool {
  any run in runs { run.start <= frames.start and frames.end <= run.end }
}

// Later windows can't change the gaps before this one.
pub fn first_open_gap(progress: Progress) -> Size {
  claim result <= progress.events.size
  claim result == 0
    or progress.events[result - 1].start - progress.recipe.margin <= frontier(progress)

  held_from = frontier(progress)
  progress.events.partition_point(event => event.start - progress.recipe.margin <= held_from)
}

// The frames of the first open gap, as far as they've been let go of. It ends before it starts
// while the event before it is held past the frontier.
pub fn open_gap(progress: Progress) -> Span {
  claim result.end == frontier(progress)

  gap_at(progress, first_open_gap(progress))
}

// Where the stretch that's held for unfinished work begins. It may be negative.
fn frontier(progress: Progress) -> Int {
  if progress.is_complete() { return progress.recording.frames }

  // Skipped frames wait for the first window, so a run that can't make one can be started over.
  if progress.first_pending == progress.recipe.skip { return 0 }

  progress.first_pending - max(progress.recipe.neighbors, progress.recipe.margin)
}

fn gap_at(progress: Progress, index: Size) -> Span {
  require index <= progress.events.size

  var gap = Span { start: 0, end: frontier(progress) }
  if index > 0 {
    gap.start = progress.events[index - 1].end + progress.recipe.margin
  }

  if index < progress.events.size {
    gap.end = min(gap.end, progress.events[index].start - progress.recipe.margin)
  }

  gap
}

// Returns the runs of spare frames in one gap. Some may be empty.
fn spare_runs(progress: Progress, index: Size) -> List<Span> {
  require index <= progress.events.size
  claim every run in result {
    0 <= run.start <= run.end <= progress.recording.frames
      and every frame in run.start..run.end { is_spare(progress, frame) }
  }

  claim are_in_order(result)
  claim every run in result {
    event_before(progress, index) < run.start
      and run.end <= event_before(progress, index + 1)
      and every frame in run.start..run.end { is_released(progress, frame) }
  }

  claim every frames: Span {
    if are_released(progress, frames)
        and event_before(progress, index) < frames.start <= event_before(progress, index + 1) {
      any_contains(result, frames)
    }
  }

  gap = gap_at(progress, index)
  prove every frames: Span {
    if are_released(progress, frames)
        and event_before(progress, index) < frames.start <= event_before(progress, index + 1) {
      gap.start <= frames.start and frames.end <= gap.end
    }
  } by {
    if index < progress.events.size {
      prove not is_released(
        progress,
        max(frames.start, progress.events[index].start - progress.recipe.margin),
      )
    }
  }

  if gap.is_empty() { [] } else { split_at_calibrations(progress.recording, gap) }
}

// Whether the frame is a calibration that some frame outside the gap uses.
spec fn is_used_outside(recording: Recording, gap: Span, frame: Int) -> Bool {
  frame % recording.period == 0
    and ((gap.start > 0 and frame - recording.period < gap.start - 1)
      or (gap.end < recording.frames and frame + recording.period > gap.end))
}

spec fn keeps_all_unused(recording: Recording, gap: Span, runs: [Span]) -> Bool {
  every frames: Span {
    if gap.start <= frames.start < frames.end <= gap.end
        and every frame in frames.start..frames.end { not is_used_outside(recording, gap, frame) } {
      any_contains(runs, frames)
    }
  }
}

// Leaves out the calibrations that frames outside the gap use.
fn split_at_calibrations(recording: Recording, gap: Span) -> List<Span> {
  require 0 <= gap.start < gap.end <= recording.frames

  claim are_in_order(result)
  claim every run in result {
    gap.start <= run.start <= run.end <= gap.end
      and every frame in run.start..run.end { not is_used_outside(recording, gap, frame) }
  }

  claim keeps_all_unused(recording, gap, result)

  var runs = List<Span>(), rest = gap
  if gap.start > 0 {
    held = recording.calibration_after(gap.start - 1)
    prove not gap.has(held) or is_used_outside(recording, gap, held)
    split_off(edit runs, edit rest, held)
  }

  if gap.end < recording.frames {
    held = recording.calibration_before(gap.end)
    prove is_used_outside(recording, gap, held)
    split_off(edit runs, edit rest, held)
  }

  runs + [rest]
}

fn split_off(edit runs: List<Span>, edit rest: Span, held: Int) {
  claim every frames: Span {
    if any_contains(old runs + [old rest], frames) and not frames.has(held) {
      any_contains(runs + [rest], frames)
    }
  }

  if rest.has(held) {
    runs.push(Span { start: rest.start, end: held })
    rest.start = held + 1
  }
}

// Returns the bytes of the blocks that lie wholly inside these frames.
fn whole_blocks(recording: Recording, frames: Span) -> Span {
  proved require 0 <= frames.start <= frames.end <= recording.frames

  claim recording.offset_of(frames.start) <= result.start
    and result.end <= recording.offset_of(frames.end)
  claim every offset: Size {
    touched = block_frames(recording, offset)
    result.has(offset)
      == (offset >= frames_offset and frames.start <= touched.start and touched.end <= frames.end)
  }

  end = recording.offset_of(frames.end)
  Span {
    start: recording.offset_of(frames.start).round_up(block_size),
    end: end - end % block_size,
  }
}
