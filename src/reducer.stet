// Works through a raw file in steps.
import ./averaging { Inputs, Window }
import ./raw_file { RawFile }
import ./recipe { Recipe }
import ./recording { Recording }
import ./records { Header, Record }
import ./reduced_file { Writer }
import ./span { Span }

// About how much raw data a step reads. It trades memory for syncs, and never affects the results.
const step_bytes = 32 << 20

pub fn reduce(raw_path: Path, reduced_path: Path, recipe: Recipe) {
  raw = RawFile.open_to_read(raw_path)
  recording = raw.recording
  var reduced = Writer.create(reduced_path, Header { recording, recipe })
  step = largest_step(recording, recipe)
  for start in 0..recording.frames by step {
    frames = Span { start, end: min(start + step, recording.frames) }
    reduced.add(average(raw, recipe, frames).map(window => Record.window(window)))
  }

  reduced.add([:done])
  reduced.sync()
}

// In frames, and always a whole number of windows.
fn largest_step(recording: Recording, recipe: Recipe) -> Int {
  step_bytes.ceil_div(recording.frame_size()).round_up(recipe.window)
}

fn average(raw: RawFile, recipe: Recipe, frames: Span) -> List<Window> {
  sources = averaging.sources(raw.recording, recipe, frames)
  inputs = Inputs {
    nearby: raw.read_frames(sources.nearby),
    first_calibration: raw.read_frame(sources.first_calibration),
    last_calibration: raw.read_frame(sources.last_calibration),
  }

  averaging.average(raw.recording, recipe, frames, inputs)
}
