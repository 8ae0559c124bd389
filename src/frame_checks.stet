// Reads frames to find out whether they're intact. A frame is *used* if some window is computed
// from it. Damage in the other frames, which are all skipped, is passed over.
import ./averaging
import ./problem { Problem }
import ./progress { Progress }
import ./raw_file { RawFile }
import ./recipe { Recipe, Skip }
import ./recording { block_size, frames_offset }
import ./retention { are_all_needed }
import ./span { Span }
import ./spectra { Spectra }

// About how many bytes a check holds in memory at once.
const read_size = 32 << 20

spec fn was_read_intact(frame: Int) -> Bool {
  any RawFile.read_frames(_, _, _) returned spectra { spectra.has(frame) }
}

spec fn were_read_if_used(raw: RawFile, recipe: Recipe, frames: Span) -> Bool {
  every frame in frames.start..frames.end {
    if averaging.is_used(raw.recording, recipe, frame) { was_read_intact(frame) }
  }
}

// Returns the frames, and fails if a used one is damaged.
pub fn read_past_unused_damage(raw: RawFile, recipe: Recipe, frames: Span) -> Spectra {
  claim if succeeds { averaging.has_all_used(raw.recording, recipe, result) }

  found = raw.read_frames(frames, recipe.skip)
  for frame in found.damaged {
    if averaging.is_used(raw.recording, recipe, frame) { fail Problem.unreadable_frame(frame) }
  }

  found
}

// Fails in the same way, but keeps nothing, so the span may be too long to hold in memory.
fn check_span_intact(raw: RawFile, recipe: Recipe, frames: Span, bytes_per_read: Size = read_size) {
  require bytes_per_read > 0

  claim if succeeds { were_read_if_used(raw, recipe, frames) }

  claim before RawFile.read_frames(_, part, _) {
    frames.start <= part.start and part.end <= frames.end
  }

  step = bytes_per_read.ceil_div(raw.recording.frame_size())
  var start = frames.start
  while start < frames.end {
    end = min(start + step, frames.end)
    _ = read_past_unused_damage(raw, recipe, Span { start, end })
    start = end
  }
}

// Fails unless the frames and calibrations that the next windows use are all intact.
pub fn check_next_windows_intact(raw: RawFile, progress: Progress, windows: Int) {
  proved require progress.recording == raw.recording

  claim before RawFile.read_frames(_, wanted, _) { are_all_needed(progress, wanted) }

  spec next = progress.next_frames(windows)
  claim if succeeds and not next.is_empty() {
    needed = averaging.sources(progress.recording, progress.recipe, next)
    was_read_intact(needed.first_calibration)
      and was_read_intact(needed.last_calibration)
      and were_read_if_used(raw, progress.recipe, needed.nearby)
  }

  frames = progress.next_frames(windows)
  if frames.is_empty() { return }

  sources = averaging.sources(progress.recording, progress.recipe, frames)
  check_span_intact(raw, progress.recipe, sources.nearby)
  _ = raw.read_frame(sources.first_calibration)
  _ = raw.read_frame(sources.last_calibration)
}

// Fails if a window that's still to be made needs a frame in space that was only reserved.
pub fn refuse_unwritten_frames(raw: RawFile, progress: Progress) {
  proved require progress.recording == raw.recording

  // Unless there's no such space from the first frame that they use on, they're all read intact.
  claim if succeeds and not progress.is_complete() {
    were_read_if_used(raw, progress.recipe, Span {
      start: progress.first_pending,
      end: raw.recording.frames,
    })
      or any RawFile.has_reserved_from(_, first) returned false {
        first <= raw.recording.calibration_before(progress.first_pending)
          and first <= max(progress.first_pending - progress.recipe.neighbors, 0)
      }
  }

  claim before check_next_windows_intact(_, _, _) { RawFile.has_reserved_from returned true }

  if progress.is_complete() { return }

  sources = averaging.sources(progress.recording, progress.recipe, progress.next_frames(1))
  if not raw.has_reserved_from(min(sources.first_calibration, sources.nearby.start)) { return }

  // The space may be in frames that aren't used, or stand for a dead channel's zeros.
  windows = progress.windows_left()
  check_next_windows_intact(raw, progress, windows) catch Problem.unreadable_frame(frame) {
    fail Problem.frames_unwritten(frame)
  }
}

// Whether every used frame of the recording is intact, even those of finished windows.
pub fn is_night_intact(raw: RawFile, recipe: Recipe, bytes_per_read: Size = read_size) -> Bool {
  claim if succeeds and result {
    were_read_if_used(raw, recipe, Span { start: 0, end: raw.recording.frames })
  }

  claim if succeeds and not result { check_span_intact failed _ }

  frames = Span { start: 0, end: raw.recording.frames }
  check_span_intact(raw, recipe, frames, bytes_per_read) catch Problem.unreadable_frame(_) {
    return false
  }

  true
}

// Whether the block was found not to be all zeros, or else every frame in it was read intact.
spec fn is_no_hole(raw: RawFile, offset: Int) -> Bool {
  RawFile.is_blank_block(offset: offset) returned false or every frame: Size {
    if raw.recording.offset_of(frame) < offset + 4096
        and offset < raw.recording.offset_of(frame + 1) {
      was_read_intact(frame)
    }
  }
}

// Whether a block of the skipped frames is all zeros, as a hole is, and one of its frames is
// damaged.
pub fn has_zeroed_frame(raw: RawFile, skip: Skip) -> Bool {
  claim if succeeds and not result {
    every block: Size {
      if 12288 <= 4096 * block < raw.recording.offset_of(skip) { is_no_hole(raw, 4096 * block) }
    }
  }

  var checked = Span { start: 0, end: 0 }
  for block in frames_offset / block_size..raw.recording.offset_of(skip).ceil_div(block_size) {
    invariant every frame in checked.start..checked.end { was_read_intact(frame) }
    invariant every done in 3..block { is_no_hole(raw, 4096 * done) }

    offset = block * block_size
    frames = raw.recording.frames_in_block(offset)
    if frames == checked or not raw.is_blank_block(offset) { continue }

    _ = raw.read_frames(frames) catch Problem.unreadable_frame(_) { return true }
    checked = frames
  }

  false
}

// Whether no earlier reduction can have freed anything. A block of zeros in a damaged, skipped
// frame may be a hole that has since been filled in. With `believes_disk`, it passes for damage if
// the disk reports no holes.
pub fn has_lost_nothing(raw: RawFile, recipe: Recipe, believes_disk: Bool = false) -> Bool {
  if not is_night_intact(raw, recipe) { return false }

  not has_zeroed_frame(raw, recipe.skip) or (believes_disk and not raw.has_holes())
}
