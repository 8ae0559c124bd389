// Works through a raw file in steps. Each step ends with a checkpoint that a later run can resume
// from.
import io
import ./averaging { Inputs, Window }
import ./problem { Problem }
import ./raw_file { RawFile }
import ./recipe { Recipe }
import ./recording { Recording }
import ./records { Header }
import ./reduced_file { Writer }
import ./span { Span }

// About how much raw data a step reads. It trades memory for syncs, and never affects the results.
const step_bytes = 32 << 20

pub fn reduce(raw_path: Path, reduced_path: Path, recipe: Recipe) {
  if io.is_same_file(raw_path, reduced_path) { fail Problem.same_file }

  raw = RawFile.open_to_reduce(raw_path)
  recording = raw.recording
  header = Header { recording, recipe }
  var reduced = match raw.read_checkpoint() {
    some(checkpoint) => Writer.resume(reduced_path, header, checkpoint)
    none => Writer.create(reduced_path, header)
  }

  commit(raw, reduced)
  step = largest_step(recording, recipe)
  while reduced.progress.averaged < recording.frames {
    start = reduced.progress.averaged
    frames = Span { start, end: min(start + step, recording.frames) }
    reduced.add_windows(average(raw, recipe, frames))
    commit(raw, reduced)
  }

  if not reduced.is_finished {
    reduced.finish()
    commit(raw, reduced)
  }
}

fn commit(raw: RawFile, reduced: Writer) {
  reduced.sync()
  raw.save_checkpoint(reduced.written)
}

// In frames, and always a whole number of windows.
fn largest_step(recording: Recording, recipe: Recipe) -> Int {
  step_bytes.ceil_div(recording.frame_size()).round_up(recipe.window)
}

fn average(raw: RawFile, recipe: Recipe, frames: Span) -> List<Window> {
  sources = averaging.sources(raw.recording, recipe, frames)
  inputs = Inputs {
    nearby: raw.read_frames(sources.nearby),
    first_calibration: raw.read_frame(sources.first_calibration),
    last_calibration: raw.read_frame(sources.last_calibration),
  }

  averaging.average(raw.recording, recipe, frames, inputs)
}
