// Makes a step's results from the raw file. It changes neither file.
import io
import ./averaging { Inputs, Window }
import ./definition
import ./frame_checks
import ./progress { Progress }
import ./raw_file { RawFile }
import ./retention { are_all_needed }
import ./tracks { Tracks }

spec fn are_for(tracks: Tracks?, progress: Progress) -> Bool {
  known = tracks else return progress.recipe.search is none
  known.are_for(progress.recording, progress.recipe)
}

// Returns none without a search. The tracks are slow to work out, so a run's steps share them.
pub fn tracks_for(progress: Progress) -> Tracks? {
  progress.recipe.search.map(search => Tracks.new(search, progress.recording.channels))
}

// Reads, averages and searches the next windows.
pub fn make_windows(
  raw: RawFile,
  progress: Progress,
  windows: Int,
  tracks: Tracks?,
) -> List<Window> {
  require windows >= 1, not progress.is_complete()
  proved require progress.recording == raw.recording
  proved require are_for(tracks, progress)

  // It never even tries to read a frame that could have been freed.
  claim before RawFile.read_frames(_, wanted, _) { are_all_needed(progress, wanted) }

  // Each window depends on the recording and the options alone, and not on where this step falls.
  claim never uses files except [files.read]
  claim every contents: List<u8> {
    if succeeds and io.holds(raw.name(), contents) {
      every window in result {
        definition.is_window(raw.recording, progress.recipe, contents, window)
          and definition.is_searched(raw.recording, progress.recipe, contents, window)
      }
    }
  }

  claim if succeeds {
    result.size > 0 and every index, window in result {
      window.averages.size == raw.recording.channels
        and (window.arrivals is not none) == progress.recipe.has_search()
        and window.frames.start == progress.first_pending + index * progress.recipe.window
        and window.frames.start % progress.recipe.window == 0
        and window.frames.end
          == min(window.frames.start + progress.recipe.window, raw.recording.frames)
    }
  }

  Progress { recording, recipe, .. } = progress
  frames = progress.next_frames(windows)
  sources = averaging.sources(recording, recipe, frames)
  inputs = Inputs {
    nearby: frame_checks.read_past_unused_damage(raw, recipe, sources.nearby),
    first_calibration: raw.read_frame(sources.first_calibration),
    last_calibration: raw.read_frame(sources.last_calibration),
  }

  var found = averaging.average(recording, recipe, frames, inputs)
  if tracks is some(known) {
    known.add_arrivals(recording, recipe, edit found, inputs.nearby)
  }

  found
}
