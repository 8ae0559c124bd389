// Works through a raw file in steps. Each step makes some windows, syncs them, saves a
// checkpoint, and only then frees what they were made from.
import io
import ./folders
import ./medium { Medium }
import ./pacing { Pace, longest_step }
import ./problem { Problem }
import ./pulses
import ./raw_file { RawFile, was_punched }
import ./recipe { Recipe }
import ./records { Header }
import ./reduced_file { Writer, no_write_failed }
import ./results { make_windows, tracks_for }
import ./retention
import ./span { Span, are_apart, covers }
import ./sparse { Sparse }
import ./startup
import ./survivors

// The whole reduction, including what earlier runs did.
pub data Summary {
  frames: Int,
  bursts: Int,
  pulses: Int?,
  raw_bytes: Int,
  kept_bytes: Int,
  reduced_bytes: Int,
}

spec fn is_reduced_file(file: io.File, raw_path: Path, reduced_path: Path) -> Bool {
  file.name == reduced_path.display() and io.is_same_file(raw_path, reduced_path) returned false
}

// Whether each intact checkpoint that the run found is one that it has gone on from.
spec fn keeps_earlier_reduction() -> Bool {
  RawFile.read_checkpoint called
    and every RawFile.read_checkpoint(_) returned found {
      found is none or any Writer.resume(_, _, checkpoint) returned _ { found == checkpoint }
    }
}

pub fn reduce(
  raw_path: Path,
  reduced_path: Path,
  recipe: Recipe,
  may_start_over: Bool = false,
) -> Summary {
  claim never uses Sparse except [commit_and_free, Sparse.next_hole, Sparse.has_reserved]
  claim never uses RawFile.save_checkpoint except [commit]

  // Apart from holes, only `write_at` and `resize` can change a file that exists.
  claim never uses files except [
    Sparse.punch,
    Sparse.next_hole,
    Sparse.has_reserved,
    Medium.is_memory,
    files.read,
    io.open_to_write,
    io.save_new,
    folders.sync_way_to,
    io.File.lock,
    io.File.sync,
    io.File.write_at,
    io.File.resize,
  ]

  // In the raw file, they only reach the checkpoint's two places.
  claim before io.File.write_at(file, offset, data) {
    is_reduced_file(file, raw_path, reduced_path)
      or (file.name == raw_path.display() and offset is 4096 | 8192 and data.size == 24)
  }

  claim before io.File.resize(file, _) { is_reduced_file(file, raw_path, reduced_path) }

  // A finished file is never cut, whatever follows its end.
  claim before io.File.resize(_, _) {
    any Writer.resume(_, _, _) returned resumed { not resumed.is_finished }
  }

  // Unless the operator asks, no reduction makes a file or a checkpoint in place of another. Holes
  // wait for a checkpoint, so an earlier map stays true.
  claim before io.open_to_write(create: may_create) { not may_create }
  claim before io.save_new(_, _) { may_start_over or keeps_earlier_reduction() }
  claim before RawFile.save_checkpoint(_, _) { may_start_over or keeps_earlier_reduction() }

  claim before Writer.add_windows(_, windows) { last make_windows returned windows }

  // A step never adds so much that the next run would take it for another copy's.
  claim before make_windows(_, progress, windows, _) { windows <= longest_step(progress) }

  // No checkpoint is saved once a write or a sync has failed.
  claim before RawFile.save_checkpoint(_, _) { no_write_failed() }

  // Nothing that would survive a power cut is given up for results that wouldn't.
  claim before Sparse.punch(_, _, _) {
    Writer.is_in_memory returned false or RawFile.is_in_memory returned true
  }

  // Nor is it for results whose name, or any on the way to it, could still be lost.
  claim before Sparse.punch(_, _, _) { reduced_file.is_way_synced(reduced_path) }

  // The map lists just the bytes that weren't punched, and nothing is punched after it's written.
  claim before Writer.finish(reduced, map) {
    every offset: Size {
      survivors.is_listed(map, offset)
        == (offset < reduced.progress.recording.file_size() and not was_punched(offset))
    }
  }

  claim before Writer.finish(reduced, map) {
    are_apart(map.map(survivor => survivor.bytes)) and every survivor in map {
      survivors.names_its_frames(reduced.progress.recording, survivor)
    }
  }

  claim before Sparse.punch(_, _, _) { Writer.finish never called }

  // Only a whole reduction is marked as finished, and success means that one has been committed.
  claim before Writer.finish(reduced, _) { reduced.progress.is_complete() }
  claim if succeeds {
    any commit(_, reduced) returned _ { reduced.is_finished }
  }

  if io.is_same_file(raw_path, reduced_path) { fail Problem.same_file }

  raw = RawFile.open_to_reduce(raw_path)
  recording = raw.recording
  if recipe.skip >= recording.frames { fail Problem.skips_everything(recording.frames) }

  header = Header { recording, recipe }
  var reduced = startup.begin_or_resume(raw, reduced_path, header, may_start_over)
  if reduced.is_in_memory() and not raw.is_in_memory() { fail Problem.results_in_memory }

  // An earlier run may have stopped between its checkpoint and its holes.
  commit_and_free(raw, reduced, 0)

  tracks = tracks_for(reduced.progress)
  var pace = Pace.new()
  while not reduced.progress.is_complete() {
    invariant reduced.name() == reduced_path.display() and reduced.header() == header
    invariant any commit(_, committed) returned _ { committed.is_finished == reduced.is_finished }
    invariant no_write_failed()
    invariant every offset: Size {
      was_punched(offset) == retention.is_freed(reduced.progress, offset)
    }

    windows = pace.next_step(reduced)
    first_gap = retention.first_open_gap(reduced.progress)
    spec earlier = reduced.progress
    reduced.add_windows(make_windows(raw, reduced.progress, windows, tracks))
    proof retention.step_is_enough(earlier, reduced.progress)
    commit_and_free(raw, reduced, first_gap)
  }

  map = survivors.map_of(reduced.progress)
  if not reduced.is_finished {
    reduced.finish(map)
    commit(raw, reduced)
  }

  Summary {
    frames: recording.frames,
    bursts: reduced.progress.bursts.size,
    pulses: recipe.search.map(_ => pulses.of(recording, reduced.progress.arrivals).size),
    raw_bytes: recording.file_size(),
    kept_bytes: map.sum(survivor => survivor.bytes.size()),
    reduced_bytes: reduced.written.size,
  }
}

fn commit(raw: RawFile, reduced: Writer) {
  claim before RawFile.save_checkpoint(_, checkpoint) {
    checkpoint == reduced.written and Writer.sync returned _
  }

  // The file is measured after its sync, which is long enough for another program to cut it.
  claim before RawFile.save_checkpoint(_, checkpoint) {
    io.File.sync returned _ and after io.File.sync(_) returned _ {
      any io.File.size(file) returned size {
        file.name == reduced.name() and size == checkpoint.size
      }
    }
  }

  reduced.sync()
  raw.save_checkpoint(reduced.written)
}

fn commit_and_free(raw: RawFile, reduced: Writer, first_gap: Size) {
  proved require reduced.progress.recording == raw.recording

  // Only spare bytes are freed, and only once the checkpoint has all the results that made them so.
  claim before Sparse.punch(_, start, end) {
    retention.may_free(reduced.progress, Span { start, end })
      and RawFile.save_checkpoint(checkpoint: reduced.written) returned _
  }

  claim if succeeds {
    any commit(_, committed) returned _ { committed.is_finished == reduced.is_finished }
  }

  claim if succeeds {
    every offset: Size {
      was_punched(offset) == covers(retention.holes(reduced.progress, first_gap), offset)
    }
  }

  // A caller's proof can only use the claims of `holes` once it knows this.
  claim if succeeds { retention.holes(reduced.progress, first_gap) returns _ }

  claim if succeeds { no_write_failed() }

  commit(raw, reduced)
  raw.punch(retention.holes(reduced.progress, first_gap))
}
