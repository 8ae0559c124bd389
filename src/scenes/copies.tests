// What follows a checkpoint may be another copy's results, or another night's, so a run may only
// cut what it could have left itself.
import random
import server/scenarios { CommandResult, run_command, write_file }
import ../checkpoint { Checkpoint }
import ../fixtures { FakeMedium, FakeSparse, plain_header_size, searched_header_size, skip_size }
import ../medium { Medium }
import ../records
import ../sparse { Sparse }
import ./helpers {
  both_files, contents, flip_bit, kill_anywhere, next_night, record_ends, refusal, searching,
  small_steps, stored_windows, window_records_end, window_size, with_raw,
}

with scenarios, Sparse = FakeSparse {}, Medium = FakeMedium {}

const ahead_of_copy = "the reduced file is ahead of this raw file, so it may be another copy's"

fn too_long(size: Int) -> CommandResult {
  refusal("the reduced file has more after byte {size} than this reduction could have written")
}

// Gives a raw file the checkpoint that a run saves once it has written this much of out.
fn set_checkpoint(raw: Str, size: Int) {
  var saved = Checkpoint {}, stored = contents(raw)
  saved.extend(contents("out")[..size])
  for offset in [4096, 8192] { stored[offset..][..24].copy_from(saved.encode()) }
  write_file(raw, stored)
}

test "a damaged copy of the recording can't cut the results of a good copy" {
  night = fixtures.night_with_burst()
  with_raw(night, () => {
    write_file("bad", contents("raw"))
    frame = each(0, 9, 17, 22)
    flip_bit("bad", night.recording.offset_of(frame) + 100)
    stopped = refusal("frame {frame} is not measurements: it was freed or is damaged")
    expect run_command("reduce bad bad.out {small_steps}") == stopped
    expect run_command("reduce raw out {small_steps}").exit_code == 0

    // The good results begin with the very bytes that the bad copy's checkpoint describes.
    results = contents("out")
    expect run_command("reduce bad out {small_steps}") == stopped
    expect contents("out") == results
  })
}

test "a search doesn't drop a tail whose tracks it can no longer read" {
  night = fixtures.night_with_pulse()
  with_raw(night, () => {
    write_file("copy", contents("raw"))
    expect run_command("reduce raw out {searching}").exit_code == 0

    // The first window ends with frame 2, so frame 10 is the last neighbor of its longest track.
    flip_bit("copy", night.recording.offset_of(10) + 100)
    stopped = refusal("frame 10 is not measurements: it was freed or is damaged")
    expect run_command("reduce copy copy.out {searching}") == stopped

    stored = contents("out")
    first_window = stored[..record_ends(stored, searched_header_size)[0]]
    write_file("out", first_window)
    expect run_command("reduce copy out {searching}") == stopped
    expect contents("out") == first_window
  })
}

test "a copy on a disk that can't punch holes can't cut the results of the original" {
  with_raw(fixtures.night_with_burst(), () => {
    write_file("copy", contents("raw"))
    expect run_command("reduce raw out {small_steps}").exit_code == 0
    is_finished = each(true, false)
    if not is_finished { write_file("out", contents("out")[..window_records_end]) }
    results = contents("out")

    Sparse.is_supported = false
    expect run_command("reduce copy copy.out {small_steps}").exit_code == 1
    slip = run_command("reduce copy out {small_steps}")
    expect contents("out") == results
    expect slip == refusal(ahead_of_copy)
  })
}

test "wherever a copy was killed, it can't take an average from a finished file" {
  with_raw(fixtures.night_with_burst(), () => {
    write_file("copy", contents("raw"))
    expect run_command("reduce raw out {small_steps}").exit_code == 0
    averages = contents("out")[..window_records_end]

    kill_anywhere("reduce copy copy.out {small_steps}")

    // This stops the next run before it can make good any harm.
    Sparse.is_supported = false
    expect run_command("reduce copy out {small_steps}").exit_code == 1
    expect contents("out").starts_with(averages)
  })
}

test "skipped frames don't lengthen the step that a copy may take for its own" {
  options = "{small_steps} --skip 15"
  with_raw(fixtures.night_with_burst(), () => {
    write_file("copy", contents("raw"))
    expect run_command("reduce raw out {options}").exit_code == 0
    header_size = plain_header_size + skip_size
    three_windows = contents("out")[..header_size + 3 * window_size]
    write_file("out", three_windows)

    // The copy's run was killed just after its first checkpoint.
    set_checkpoint("copy", header_size)

    expect run_command("reduce copy out {options}") == refusal(ahead_of_copy)
    expect contents("out") == three_windows
  })
}

test "a copy can't cut a finished copy's results because one of their bytes has changed" {
  night = fixtures.night_with_burst()
  with_raw(night, () => {
    expect run_command("reduce raw out {small_steps}").exit_code == 0
    write_file("raw", night.raw_bytes())
    saved = plain_header_size + 3 * window_size
    set_checkpoint("raw", saved)
    flip_bit("out", saved + 54)  // This is among the next window's averages.

    before = both_files()
    expect run_command("reduce raw out {small_steps}") == too_long(saved)
    expect both_files() == before
  })
}

test "running a reduction again doesn't delete another night that was appended to its file" {
  night = fixtures.night_with_burst()
  with_raw(night, () => {
    write_file("other.raw", next_night().raw_bytes())
    expect run_command("reduce other.raw other.out {small_steps}").exit_code == 0
    expect run_command("reduce raw out {small_steps}").exit_code == 0

    // It had finished, or was killed after three windows.
    size = each(contents("out").size, plain_header_size + 3 * window_size)
    if size < contents("out").size {
      write_file("raw", night.raw_bytes())
      set_checkpoint("raw", size)
    }

    write_file("out", contents("out")[..size] + contents("other.out"))
    before = both_files()
    slip = run_command("reduce raw out {small_steps}" + each("", " --start-over"))
    expect contents("out").size == before.1.size and both_files() == before
    expect slip == too_long(size)
  })
}

test "whatever follows a checkpoint, it's only dropped if the next step is as long" (seed: Int) {
  (night, recipe) = if each(true, false) {
    fixtures.random_case(seed)
  } else {
    fixtures.random_search(seed)
  }

  with_raw(night, () => {
    reduce = "reduce raw out {recipe}"
    calm = run_command(reduce)
    finished = contents("out")

    // Where the header, each window and then the whole map end. A step has at most one window more
    // than all the steps before it, and the map is a step of its own.
    header_size = records.Header { recording: night.recording, recipe }.size()
    windows = stored_windows("out").size
    ends = [header_size] + record_ends(finished, header_size)[..windows] + [finished.size]
    done = each(seed.floor_mod(windows), windows, windows + 1)
    next = if done < windows { min(2 * done + 1, windows) } else { windows + 1 }

    var rng = random.new(seed)
    extra = each(0, 1, 1 + rng.below(1000))
    junk = List.filled_by(ends[next] - ends[done] + extra, _ => u8(rng.below(256)))
    write_file("out", finished[..ends[done]] + junk)
    set_checkpoint("raw", ends[done])

    before = both_files()
    if extra == 0 {
      expect run_command(reduce) == calm and contents("out") == finished
    } else {
      expect run_command(reduce) == too_long(ends[done])
      expect both_files() == before
    }
  })
}
