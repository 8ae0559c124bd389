// Decides whether a run begins a reduction, resumes one or is refused. It never changes the raw
// file.
import io
import ./frame_checks {
  has_lost_nothing, has_zeroed_frame, is_night_intact, refuse_unwritten_frames,
}
import ./problem { Problem }
import ./progress { Progress }
import ./raw_file { RawFile }
import ./recipe { Recipe }
import ./records { Header }
import ./reduced_file { Writer, is_way_synced, no_write_failed }
import ./tail

pub fn begin_or_resume(raw: RawFile, path: Path, header: Header, may_start_over: Bool) -> Writer {
  proved require header.recording == raw.recording

  claim if succeeds {
    result.name() == path.display() and result.header() == header
  }

  claim if succeeds { no_write_failed() and is_way_synced(path) }

  // A reduction only begins on a file that shows no trace of another, or that has lost nothing.
  claim before is_night_intact(_, checked, _) { checked == header.recipe }
  claim before has_zeroed_frame(_, skip) { skip == header.recipe.skip }
  claim before Writer.create(_, _) {
    (RawFile.read_checkpoint returned none and RawFile.has_holes returned false)
      or (is_night_intact returned true
        and (has_zeroed_frame returned false
          or (may_start_over and RawFile.has_holes returned false)))
  }

  // No run goes ahead without looking for unwritten frames, or else reading every one that it uses.
  claim before Writer.create(_, _) {
    is_night_intact returned true or any refuse_unwritten_frames(_, checked) returned _ {
      checked.recipe == header.recipe and checked.first_pending == header.recipe.skip
    }
  }

  claim if succeeds {
    Writer.create returned _ or refuse_unwritten_frames(progress: result.progress) returned _
  }

  // An ordinary night isn't read twice.
  claim before is_night_intact(_, _, _) {
    not (RawFile.read_checkpoint returned none) or RawFile.has_holes returned true
  }

  claim before Writer.resume(_, _, checkpoint) {
    any RawFile.read_checkpoint(_) returned saved { saved == checkpoint }
  }

  // What follows the checkpoint is never built on, and only dropped after its checks.
  claim never uses Writer.drop_tail except [tail.drop_or_refuse]
  claim if succeeds {
    Writer.create returned _
      or Writer.drop_tail returned _
      or any Writer.tail_size returned size { size <= 0 }
  }

  reduced =
    earlier_reduction(raw, path, header, may_start_over) else return Writer.create(path, header)
  refuse_unwritten_frames(raw, reduced.progress)
  tail.drop_or_refuse(raw, reduced)
  reduced
}

// Returns the reduction to resume, or none if a new one may begin.
fn earlier_reduction(raw: RawFile, path: Path, header: Header, may_start_over: Bool) -> Writer? {
  proved require header.recording == raw.recording

  found = raw.read_checkpoint() catch Problem.damaged_checkpoint {
    // A power cut may have torn the very first copy.
    if has_lost_nothing(raw, header.recipe) { return none }
    fail Problem.damaged_checkpoint
  }

  checkpoint = found else {
    check_is_new(raw, header)
    return none
  }

  Writer.resume(path, header, checkpoint) catch Problem(problem) {
    if not can_start_over(raw, header.recipe, problem) { fail problem }
    if may_start_over { return none }

    // The flag is no use if the name is taken.
    if problem is :results_differ { reduced_file.check_is_bare(io.open(path), header) }
    fail Problem.already_begun
  }
}

// An eaten file's checkpoint may have been wiped. But a sparse copy's holes may just be zeros.
fn check_is_new(raw: RawFile, header: Header) {
  proved require header.recording == raw.recording

  if not raw.has_holes() {
    refuse_unwritten_frames(raw, Progress.new(raw.recording, header.recipe))
  } else if not has_lost_nothing(raw, header.recipe) {
    fail Problem.frames_missing
  }
}

// Until something is freed, the operator can give up on a bad choice of options. The map is theirs
// to void, so here skipped zeros pass for damage if the file has no holes.
fn can_start_over(raw: RawFile, recipe: Recipe, why_not_resumed: Problem) -> Bool {
  why_not_resumed is :results_missing | :results_differ
    and has_lost_nothing(raw, recipe, believes_disk: true)
}
