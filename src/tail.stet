// The *tail* is what follows a reduced file's checkpoint. It's usually a step that a killed run
// didn't finish. But it may be the results of another copy of this recording, whose frames are
// gone. So it's only dropped if this copy can make it again, and could have left it.
import ./frame_checks { check_next_windows_intact }
import ./pacing { longest_step }
import ./problem { Problem }
import ./raw_file { RawFile }
import ./records { Record }
import ./reduced_file { Writer }
import ./results
import ./survivors

pub fn drop_or_refuse(raw: RawFile, reduced: Writer) {
  proved require reduced.progress.recording == raw.recording

  // It's only dropped after all three checks.
  claim before Writer.drop_tail(cut) {
    check_next_windows_intact returned _
      and Writer.tail_has_records_beyond(windows: longest_step(cut.progress)) returned false
      and any Writer.tail_size returned size { could_next_step_write(bytes: size) returned true }
  }

  size = reduced.tail_size()
  if size <= 0 { return }

  progress = reduced.progress
  windows = size / records.smallest_window_size(progress.recording, progress.recipe)
  check_next_windows_intact(raw, progress, windows)

  // It's measured against a step twice. Too many intact records point to another copy, which the
  // operator is told. But they can only be counted as far as the first damaged one, so it takes the
  // size in bytes to protect whatever follows that.
  if reduced.tail_has_records_beyond(longest_step(progress)) { fail Problem.results_ahead }
  if not could_next_step_write(raw, reduced, size) {
    fail Problem.results_too_long(reduced.written.size)
  }

  reduced.drop_tail()
}

// Only the number of bytes counts, since a power cut may have left any in the place of a step's.
fn could_next_step_write(raw: RawFile, reduced: Writer, bytes: Int) -> Bool {
  proved require reduced.progress.recording == raw.recording

  if reduced.is_finished { return false }

  progress = reduced.progress
  if progress.is_complete() {
    closing = reduced_file.closing_records(survivors.map_of(progress))
    return bytes <= closing.sum(record => record.encode().size)
  }

  windows = min(longest_step(progress), progress.windows_left())
  window_size = records.smallest_window_size(progress.recording, progress.recipe)
  if bytes <= windows * window_size { return true }

  // Only making the windows shows how much their bursts and arrivals add.
  made = results.make_windows(raw, progress, windows, results.tracks_for(progress))
  bytes <= made.sum(window => Record.window(window).encode().size)
}
