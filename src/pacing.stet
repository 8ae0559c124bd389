// Decides how many windows each step has. Steps start small and double, so that each one's results
// fit in what the earlier ones freed, even under a quota that the disk's report doesn't show.
import ./progress { Progress }
import ./records
import ./reduced_file { Writer }
import ./retention

// About how much raw data a full step reads. It trades memory for syncs, and never affects the
// results. But if it's lowered, `longest_step` may refuse what an older build left behind.
const step_bytes = 32 << 20

// The most windows that any run adds in one step from here. A search reads a sweep past each step,
// so a full one is at least that long.
pub fn longest_step(progress: Progress) -> Int {
  Progress { recording, recipe, first_pending, .. } = progress
  frames = max(step_bytes.ceil_div(recording.frame_size()), recipe.longest_sweep())
  min((first_pending - recipe.skip) / recipe.window + 1, frames.ceil_div(recipe.window))
}

// What a run remembers of its own steps.
pub type Pace {
  previous: Step?,
  room: Int,  // The bytes that the run has freed and hasn't used again.
}

// A step's size, and how things stood before it. It can only free from `first_gap` on, so `freed`
// only counts the holes there.
data Step { windows: Int, first_gap: Size, written: Int, freed: Int }

pub fn Pace.new() -> Pace { Pace { previous: none, room: 0 } }

// Returns how many windows the next step has. The previous one has to have been saved and freed.
pub fn Pace.next_step(edit self, reduced: Writer) -> Int {
  claim if succeeds { 1 <= result <= longest_step(reduced.progress) }

  progress = reduced.progress
  written = reduced.written.size
  if @previous is some(step) {
    // If the step took more than the known room, the disk had it, but may have no more.
    @room = max(@room - (written - step.written), 0)
    @room += freed_size(progress, step.first_gap) - step.freed
  }

  windows = step_size(@previous?.windows else 0, progress, reduced.free_space(), @room)
  first_gap = retention.first_open_gap(progress)
  @previous = Step { windows, first_gap, written, freed: freed_size(progress, first_gap) }
  windows
}

fn step_size(previous: Int, progress: Progress, free_space: Int?, room: Int) -> Int {
  claim 1 <= result <= longest_step(progress)

  wanted = min(2 * previous, longest_step(progress))
  affordable = match free_space {
    none => wanted
    some(bytes) if bytes > 0 => windows_that_fit(progress, bytes)
    some(_) => windows_sure_to_fit(progress, room)
  }

  max(min(wanted, affordable), 1)
}

// Half of the space is left for the file system, which may need room to punch a hole.
fn windows_that_fit(progress: Progress, space: Int) -> Int {
  space / (2 * records.largest_window_size(progress.recording, progress.recipe))
}

// A disk that reports no space may still take writes, as it does root's in its reserve. So a step
// may be as long as needs no more room than single windows would. Windows with no hole between
// them need the same room together as apart.
fn windows_sure_to_fit(progress: Progress, room: Int) -> Int {
  space = max(room, room_needed_anyway(progress))
  max(windows_that_fit(progress, space), windows_until_hole(progress))
}

// The disk has at least this much room, or no size of step could finish the run.
fn room_needed_anyway(progress: Progress) -> Int {
  window_size = records.smallest_window_size(progress.recording, progress.recipe)
  progress.windows_left() * window_size - freeable_size(progress)
}

// At least this many more windows have to be saved before anything more can be freed.
fn windows_until_hole(progress: Progress) -> Int {
  gap = retention.open_gap(progress)
  max(gap.start - gap.end, 0) / progress.recipe.window + 1
}

// Later windows can't free more bytes than this.
fn freeable_size(progress: Progress) -> Int {
  frames = max(progress.recording.frames - retention.open_gap(progress).start, 0)
  freed = freed_size(progress, retention.first_open_gap(progress))
  frames * progress.recording.frame_size() - freed
}

fn freed_size(progress: Progress, first_gap: Size) -> Int {
  retention.holes(progress, first_gap).sum(hole => hole.size())
}
