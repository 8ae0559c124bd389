import ./recipe { Recipe }

// Why a command refuses to go on. Failures of the disk are `io.Error`s instead.
pub type Problem =
  | not_a_recording
  | wrong_size(expected: Int, actual: Int)
  | unreadable_frame(Int)
  | no_such_frames(frames: Int)
  | skips_everything(frames: Int)
  | not_a_reduced_file
  | damaged_record(offset: Int)
  | unfinished
  | not_searched
  | same_file
  | in_use
  | damaged_checkpoint
  | frames_missing
  | frames_unwritten(unreadable: Int)
  | already_begun
  | results_missing
  | results_differ
  | results_ahead
  | results_too_long(offset: Int)
  | results_in_memory
  | other_recipe(Recipe)
  | unknown_medium(reason: Text)
  | cannot_sync_folder(Text)
  | unknown_holes(reason: Text)
  | cannot_punch(reason: Text)

pub Problem is Shown {
  fn text(self) -> LogLine {
    match self {
      :not_a_recording => "the raw file has no valid header"
      :wrong_size(expected, actual) =>
        "the raw file has {actual} bytes, but its header calls for {expected}"
      :unreadable_frame(frame) => "frame {frame} is not measurements: it was freed or is damaged"
      :no_such_frames(frames) => "expected START < END <= {frames}"
      :skips_everything(frames) => "--skip has to be below {frames}, or it would skip every frame"
      :not_a_reduced_file => "the reduced file has no valid header"
      :damaged_record(offset) => "the reduced file is cut short or damaged at byte {offset}"
      :unfinished => "the reduced file is unfinished, so run reduce again"
      :not_searched => "the reduced file was made without --sweep, so it wasn't searched for pulses"
      :same_file => "the raw file and the reduced file are the same file"
      :in_use => "another program has locked the raw file or the reduced file"
      :damaged_checkpoint => "both copies of the raw file's checkpoint are damaged"
      :frames_missing => "the raw file has holes and has lost frames, so it may have been reduced"
      :frames_unwritten(frame) =>
        "part of the raw file was reserved but never written, and frame {frame} is not measurements"
      :already_begun =>
        "this raw file already has a reduced file, so name that one, or void it with --start-over"
      :results_missing => "this raw file already has a reduced file, so name that one"
      :results_differ => "the reduced file isn't the one that this raw file has, or it's damaged"
      :results_ahead => "the reduced file is ahead of this raw file, so it may be another copy's"
      :results_too_long(offset) =>
        "the reduced file has more after byte {offset} than this reduction could have written"
      :results_in_memory => "the reduced file is in memory, as on a tmpfs, so put it on a disk"
      :other_recipe(recipe) => "this reduction was begun with {recipe}"
      :unknown_medium(reason) => "can't tell what kind of disk a file is on: {reason}"
      :cannot_sync_folder(folder) =>
        "the reduced file's folder {folder} can't be synced, so put the file in another"
      :unknown_holes(reason) => "can't tell whether the raw file has holes: {reason}"
      :cannot_punch(reason) => "can't punch a hole in the raw file: {reason}"
    }
  }
}
