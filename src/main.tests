// These tests run the real main on a simulated machine.
import glue
import random
import sim
import server/scenarios {
  CommandResult, check_concurrent, power_loss, read_file_bytes, run_command, set_disk_fault,
  start_command, wait_for, write_file,
}
import ./checkpoint { Checkpoint }
import ./fixtures {
  FakeMedium, FakeSparse, Night, done_size, plain_header_size, searched_header_size, skip_size,
  survivor_size,
}
import ./medium { Medium }
import ./model
import ./records
import ./search { Search }
import ./sparse { Sparse }
import ./scenes/helpers {
  both_files, contents, expect_calm_files, flip_bit, interrupt_anywhere, kill_anywhere, last_column,
  leave_unwritten, needs_flag, next_night, night_with_damaged_start, record_ends, reduce_calmly,
  refusal, rows, searching, six_frames, skipping, small_steps, stored_windows, three_frames,
  window_records_end, window_size, with_raw, with_raw_bytes,
}

with scenarios, Sparse = FakeSparse {}, Medium = FakeMedium {}

test "a search's options come all together, in range, and with two different frequencies" {
  options = each(
    "--sweep 9",
    "--first-mhz 1",
    "--last-mhz 2",
    "--first-mhz 1 --last-mhz 2",
    "--sweep 9 --first-mhz 1",
    "--sweep 9 --last-mhz 2",
    "--sweep 0 --first-mhz 1 --last-mhz 2",
    "--sweep 4097 --first-mhz 1 --last-mhz 2",
    "--sweep 9 --first-mhz 0 --last-mhz 2",
    "--sweep 9 --first-mhz 1 --last-mhz 65536",
    "--sweep 9 --first-mhz 1.5 --last-mhz 2",
    "--sweep 9 --first-mhz 2 --last-mhz 2",
  )

  with_raw(three_frames(), () => {
    expect run_command("simulate new {options}").exit_code == 2
    expect run_command("reduce raw new {options}").exit_code == 2
    expect read_file_bytes("new") is none and contents("raw") == three_frames().raw_bytes()
  })
}

test "reduce writes averages and bursts" {
  with_raw(six_frames(), () => {
    expect run_command("reduce raw out --window 4").exit_code == 0
    expect run_command("bursts out") == CommandResult { stdout: "frame\n3\n" }
    expect run_command("averages out").stdout == """
      start_frame,end_frame,channel,samples,millikelvin
      0,4,0,2,2050
      0,4,1,0,
      4,6,0,2,2100
      4,6,1,0,

      """
  })
}

test "interference in one calibration spoils no average" {
  levels = List.filled_by(3000, frame => {
    u16(if frame == 1000 { 16_000 } else if frame % 500 == 0 { 4000 } else { 6000 })
  })

  var night = Night.of(500, levels.map(level => List.filled(1, level)))
  night.recording.calibrator = 20_000
  with_raw(night, () => {
    expect run_command("reduce raw out").exit_code == 0
    expect last_column("averages out") == List.filled(47, 30_000)
  })
}

test "a slip of the operator's changes nothing" {
  (command, message) = each(
    ("reduce raw raw", "the raw file and the reduced file are the same file"),
    ("reduce out raw", "the raw file has no valid header"),
    ("reduce gone new", `"gone": no such file or folder`),
    ("reduce raw new", "this raw file already has a reduced file, so name that one"),
    ("reduce raw fresh", "the reduced file isn't the one that this raw file has, or it's damaged"),
    ("reduce fresh out", `"out": it already exists`),
    ("reduce fresh raw", `"raw": it already exists`),
    (
      "reduce raw out --margin 0",
      "this reduction was begun with --window 3 --neighbors 2 --threshold 50 --burst 25 --margin 1",
    ),
  )

  with_raw(fixtures.night_with_burst(), () => {
    write_file("fresh", contents("raw"))
    expect run_command("reduce raw out {small_steps}").exit_code == 0

    names = ["raw", "out", "fresh", "new", "gone"]
    before = names.map(name => read_file_bytes(name))
    expect run_command(command + each("", " --start-over")) == refusal(message)
    expect names.map(name => read_file_bytes(name)) == before
  })
}

test "last night's results never let tonight's frames be freed" {
  with_raw(fixtures.night_with_burst(), () => {
    expect run_command("reduce raw out {small_steps}").exit_code == 0
    results = contents("out")

    // The recorder reuses the file, and leaves last night's checkpoint in it.
    var tonight = fixtures.night_with_burst()
    tonight.recording.id += 1
    var stored = tonight.raw_bytes()
    stored[4096..12288].copy_from(contents("raw")[4096..12288])
    write_file("raw", stored)

    expect run_command("reduce raw out {small_steps}") == refusal(`"out": it already exists`)
    expect contents("raw") == stored and contents("out") == results
    expect run_command("reduce raw new {small_steps}") == refusal(needs_flag)
    expect run_command("reduce raw new {small_steps} --start-over").exit_code == 0
  })
}

// Reduces raw into out, and calls `change` just before any one of the run's file operations.
// Returns none if the run hadn't made out by then, or had ended.
fn reduce_beside(change: concurrent fn() -> Int) -> Int? {
  try interrupt_anywhere("reduce raw out {small_steps}", _ => {
    if read_file_bytes("out") is none { none } else { change() }
  })
}

test "whenever tonight's recording is written over last night's, it isn't eaten or averaged" {
  tonight = next_night().raw_bytes()
  written = tonight[..each(0, 30_000, tonight.size)]
  with_raw(fixtures.night_with_burst(), () => {
    _ = reduce_calmly(small_steps)

    earlier_punches = reduce_beside(() => {
      write_file("raw", written)
      Sparse.punch.calls.size
    }) else return

    expect Sparse.punch.calls.size == earlier_punches
    expect written.is_empty() or contents("raw")[12288..] == written[12288..]
    expect contents("calm.out").starts_with(contents("out"))
  })
}

test "a run stops if its reduced file is emptied" {
  with_raw(fixtures.night_with_burst(), () => {
    reduce = "reduce raw out {small_steps}"
    (ending, _) =
      sim.pause_at_file_operation(50, 1m, () => run_command(reduce), _ => write_file("out", []))
    expect ending == refusal(`"out": it has changed since it was read`)
    expect run_command("frames raw 21 22").exit_code == 0
  })
}

// Holes are proved to wait for their checkpoint, so this only has to look at that.
test "whenever the reduced file is cut or written over, no later results are counted as saved" {
  with_raw(fixtures.night_with_burst(), () => {
    write_file("other.raw", next_night().raw_bytes())
    expect run_command("reduce other.raw other.out {small_steps}").exit_code == 0

    (name, percent) = each(("out", 0), ("out", 90), ("other.out", 100))
    earlier_size = reduce_beside(() => {
      size = contents("out").size
      write_file("out", contents(name).first_items(size * percent / 100))
      size
    }) else return

    for offset in [4096, 8192] {
      saved = Checkpoint.decode(contents("raw")[offset..][..24]) else Checkpoint {}
      expect saved.size <= earlier_size
    }
  })
}

test "a reduced file whose size changes during a sync stops the run before that checkpoint" {
  with_raw(fixtures.night_with_burst(), () => {
    set_disk_fault(:slow(10s))
    run = start_command("reduce raw out {small_steps}")

    // These are its sizes while the first window, the last ones and the map are being synced.
    map_size = 3 * survivor_size + done_size
    size = each(plain_header_size + window_size, window_records_end, window_records_end + map_size)
    wait_for(1h, () => read_file_bytes("out")?.size == size)
    stored = contents("raw")
    write_file("out", (contents("out") + [0])[..each(1000, size - 1, size + 1)])

    exit_code = run.wait_for_exit(1h)
    expect contents("raw") == stored
    expect exit_code == 1
      and run.stderr() == refusal(`"out": it has changed since it was read`).stderr
  })
}

test "a damaged copy of the recording can't cut the results of a good copy" {
  night = fixtures.night_with_burst()
  with_raw(night, () => {
    write_file("bad", contents("raw"))
    frame = each(0, 9, 17, 22)
    flip_bit("bad", night.recording.offset_of(frame) + 100)
    stopped = refusal("frame {frame} is not measurements: it was freed or is damaged")
    expect run_command("reduce bad bad.out {small_steps}") == stopped
    expect run_command("reduce raw out {small_steps}").exit_code == 0

    // The good results begin with the very bytes that the bad copy's checkpoint describes.
    results = contents("out")
    expect run_command("reduce bad out {small_steps}") == stopped
    expect contents("out") == results
  })
}

const ahead_of_copy = "the reduced file is ahead of this raw file, so it may be another copy's"

test "a copy on a disk that can't punch holes can't cut the results of the original" {
  with_raw(fixtures.night_with_burst(), () => {
    write_file("copy", contents("raw"))
    expect run_command("reduce raw out {small_steps}").exit_code == 0
    is_finished = each(true, false)
    if not is_finished { write_file("out", contents("out")[..window_records_end]) }
    results = contents("out")

    Sparse.is_supported = false
    expect run_command("reduce copy copy.out {small_steps}").exit_code == 1
    slip = run_command("reduce copy out {small_steps}")
    expect contents("out") == results
    expect slip == refusal(ahead_of_copy)
  })
}

test "wherever a copy was killed, it can't take an average from a finished file" {
  with_raw(fixtures.night_with_burst(), () => {
    write_file("copy", contents("raw"))
    expect run_command("reduce raw out {small_steps}").exit_code == 0
    averages = contents("out")[..window_records_end]

    kill_anywhere("reduce copy copy.out {small_steps}")

    // This stops the next run before it can make good any harm.
    Sparse.is_supported = false
    expect run_command("reduce copy out {small_steps}").exit_code == 1
    expect contents("out").starts_with(averages)
  })
}

// Gives a raw file the checkpoint that a run saves once it has written this much of out.
fn set_checkpoint(raw: Str, size: Int) {
  var saved = Checkpoint {}, stored = contents(raw)
  saved.extend(contents("out")[..size])
  for offset in [4096, 8192] { stored[offset..][..24].copy_from(saved.encode()) }
  write_file(raw, stored)
}

fn too_long(size: Int) -> CommandResult {
  refusal("the reduced file has more after byte {size} than this reduction could have written")
}

test "running a reduction again doesn't delete another night that was appended to its file" {
  night = fixtures.night_with_burst()
  with_raw(night, () => {
    write_file("other.raw", next_night().raw_bytes())
    expect run_command("reduce other.raw other.out {small_steps}").exit_code == 0
    expect run_command("reduce raw out {small_steps}").exit_code == 0

    // It had finished, or was killed after three windows.
    size = each(contents("out").size, plain_header_size + 3 * window_size)
    if size < contents("out").size {
      write_file("raw", night.raw_bytes())
      set_checkpoint("raw", size)
    }

    write_file("out", contents("out")[..size] + contents("other.out"))
    before = both_files()
    slip = run_command("reduce raw out {small_steps}" + each("", " --start-over"))
    expect contents("out").size == before.1.size and both_files() == before
    expect slip == too_long(size)
  })
}

test "a copy can't cut a finished copy's results because one of their bytes has changed" {
  night = fixtures.night_with_burst()
  with_raw(night, () => {
    expect run_command("reduce raw out {small_steps}").exit_code == 0
    write_file("raw", night.raw_bytes())
    saved = plain_header_size + 3 * window_size
    set_checkpoint("raw", saved)
    flip_bit("out", saved + 54)  // This is among the next window's averages.

    before = both_files()
    expect run_command("reduce raw out {small_steps}") == too_long(saved)
    expect both_files() == before
  })
}

test "whatever follows a checkpoint, it's only dropped if the next step is as long" (seed: Int) {
  (night, recipe) = if each(true, false) {
    fixtures.random_case(seed)
  } else {
    fixtures.random_search(seed)
  }

  with_raw(night, () => {
    reduce = "reduce raw out {recipe}"
    calm = run_command(reduce)
    finished = contents("out")

    // Where the header, each window and then the whole map end. A step has at most one window more
    // than all the steps before it, and the map is a step of its own.
    header_size = records.Header { recording: night.recording, recipe }.size()
    windows = stored_windows("out").size
    ends = [header_size] + record_ends(finished, header_size)[..windows] + [finished.size]
    done = each(seed.floor_mod(windows), windows, windows + 1)
    next = if done < windows { min(2 * done + 1, windows) } else { windows + 1 }

    var rng = random.new(seed)
    extra = each(0, 1, 1 + rng.below(1000))
    junk = List.filled_by(ends[next] - ends[done] + extra, _ => u8(rng.below(256)))
    write_file("out", finished[..ends[done]] + junk)
    set_checkpoint("raw", ends[done])

    before = both_files()
    if extra == 0 {
      expect run_command(reduce) == calm and contents("out") == finished
    } else {
      expect run_command(reduce) == too_long(ends[done])
      expect both_files() == before
    }
  })
}

test "results that were damaged or cut short aren't built on" {
  with_raw(fixtures.night_with_burst(), () => {
    expect run_command("reduce raw out {small_steps}").exit_code == 0
    if each(true, false) {
      flip_bit("out", plain_header_size + 16)
    } else {
      write_file("out", contents("out")[..plain_header_size])
    }

    expect run_command("reduce raw out {small_steps}")
      == refusal("the reduced file isn't the one that this raw file has, or it's damaged")
  })
}

test "one damaged copy of the checkpoint is repaired, and two are refused" {
  with_raw(fixtures.night_with_burst(), () => {
    expect run_command("reduce raw out {small_steps}").exit_code == 0
    finished = both_files()

    flip_bit("raw", each(4100, 8196))
    expect run_command("reduce raw out {small_steps}").exit_code == 0
    expect both_files() == finished

    flip_bit("raw", 4100)
    flip_bit("raw", 8196)
    expect run_command("reduce raw out {small_steps}")
      == refusal("both copies of the raw file's checkpoint are damaged")
  })
}

test "a damaged checkpoint doesn't stop a reduction from beginning, if nothing has been freed" {
  with_raw(six_frames(), () => {
    flip_bit("raw", 4100)
    if each(true, false) { flip_bit("raw", 8196) }
    expect run_command("reduce raw out").exit_code == 0
  })
}

test "a checkpoint that's damaged and blank doesn't let a burst's surroundings be freed" {
  var night = fixtures.night_with_burst()
  night.spectra.swap(2, 13)
  with_raw(night, () => {
    expect run_command("reduce raw out --margin 14").exit_code == 0

    (blank, damaged) = each((4096, 8196), (8192, 4100))
    var stored = contents("raw")
    stored[blank..][..4096].fill(0)
    stored[damaged] ^= 1
    write_file("raw", stored)

    slip = run_command("reduce raw new --window 1 --neighbors 1 --margin 0")
    expect run_command("frames raw 5 6").exit_code == 0
    expect slip == refusal("both copies of the raw file's checkpoint are damaged")
    expect contents("raw") == stored
  })
}

test "wherever its hole is, a file with no checkpoint is refused and left alone" {
  night = fixtures.night_with_burst()
  with_raw(night, () => {
    var stored = night.raw_bytes()
    stored[4096 * each(3..stored.size / 4096)..][..4096].fill(0)
    write_file("raw", stored)

    slip = run_command("reduce raw out {small_steps}" + each("", " --start-over"))
    expect contents("raw") == stored and read_file_bytes("out") is none
    expect slip
      == refusal("the raw file has holes and has lost frames, so it may have been reduced")
  })
}

test "nothing begins if the file system can't be asked about holes" {
  night = fixtures.night_with_burst()
  with_raw(night, () => {
    Sparse.next_hole.answer_next(glue.LibraryError { message: "no" })
    expect run_command("reduce raw out") == refusal("can't tell whether the raw file has holes: no")
    expect contents("raw") == night.raw_bytes() and read_file_bytes("out") is none
  })
}

test "after any kill, power cut or disk failure, a second run gives the same files" {
  with_raw(fixtures.night_with_burst(), () => {
    calm = reduce_calmly(small_steps)

    simulate(() => { _ = run_command("reduce raw out {small_steps}") })

    expect run_command("reduce raw out {small_steps}") == calm
    power_loss()
    expect_calm_files()
    expect run_command("frames raw 1 2").stderr.contains("was freed")
  })
}

test "a second name doesn't eat what a finished map lists" {
  with_raw(fixtures.night_with_burst(), () => {
    expect run_command("reduce raw first --margin 100000").exit_code == 0
    stored = contents("raw")

    slip = run_command("reduce raw second {small_steps}")
    expect run_command("frames raw 0 23").exit_code == 0
    expect slip == refusal(needs_flag)
    expect contents("raw") == stored and read_file_bytes("second") is none
  })
}

test "a reduction that has freed nothing can be begun again with other options" {
  with_raw(fixtures.night_with_burst(), () => {
    _ = reduce_calmly(small_steps)
    expect run_command("reduce raw abandoned --window 1 --margin 1000").exit_code == 0

    simulate(() => { _ = run_command("reduce raw out {small_steps} --start-over") })

    expect run_command("reduce raw out {small_steps} --start-over").exit_code == 0
    expect_calm_files()
  })
}

test "wherever a run was killed, the same command finishes it, with the flag or without" {
  set_time_limit(120s)
  (is_starting_over, flag) = each((false, ""), (false, "--start-over"), (true, "--start-over"))
  with_raw(fixtures.night_with_burst(), () => {
    calm = reduce_calmly(small_steps)
    if is_starting_over {
      expect run_command("reduce raw first --margin 1000").exit_code == 0
    }

    reduce = "reduce raw out {small_steps} {flag}"
    kill_anywhere(reduce)

    expect run_command(reduce) == calm
    expect_calm_files()
  })
}

test "starting over never replaces a file, and isn't suggested where it would have to" {
  (name, message) = each(
    ("notes", `"notes": it already exists`),
    (
      "first",
      "this reduction was begun with --window 3 --neighbors 2 --threshold 50 --burst 25 --margin 99",
    ),
  )

  with_raw(fixtures.night_with_burst(), () => {
    write_file("notes", "clear sky\n")
    expect run_command("reduce raw first --window 3 --neighbors 2 --margin 99").exit_code == 0

    before = (contents("raw"), contents(name))
    expect run_command("reduce raw {name}" + each("", " --start-over")) == refusal(message)
    expect (contents("raw"), contents(name)) == before
  })
}

test "a bare header, as a killed start leaves, doesn't stand in for the flag" {
  with_raw(fixtures.night_with_burst(), () => {
    _ = reduce_calmly("")
    expect run_command("reduce raw first --margin 1000").exit_code == 0
    write_file("out", contents("calm.out")[..plain_header_size])

    before = both_files()
    expect run_command("reduce raw out") == refusal(needs_flag)
    expect both_files() == before
  })
}

test "a margin that was too large is given up once, and only when asked" {
  with_raw(three_frames(), () => {
    write_file("results/friday/note.txt", "clear sky\n")
    expect run_command("simulate night.raw --frames 3000 --channels 8") == CommandResult {}
    expect run_command("reduce night.raw results/friday/all.red --margin 3000").stdout == """
      frames: 3,000, with a burst in 2
      raw bytes kept: 96,288 of 96,288
      reduced bytes: 3,306

      """
    expect run_command("reduce night.raw small.red") == refusal(needs_flag)
    powers = [4264, 4306, 4349, 4391, 4434, 4477, 4519, 4562]
    expect rows("frames night.raw 1000 1001")
      == List.filled_by(8, channel => "1000,calibration,{channel},{powers[channel]}")

    for _ in 0..2 {
      expect run_command("reduce night.raw small.red --start-over").stdout == """
        frames: 3,000, with a burst in 2
        raw bytes kept: 26,656 of 96,288
        reduced bytes: 3,414

        """
    }

    expect run_command("reduce night.raw third.red --start-over --margin 0")
      == refusal("this raw file already has a reduced file, so name that one")
    expect rows("map small.red")
      == ["0,12288,,", "65536,69632,1902,2048", "77824,86016,2341,2633", "94208,96288,2926,3000"]
  })
}

test "results that are only in memory are refused, unless the recording is too" {
  night = fixtures.night_with_burst()
  with_raw(night, () => {
    Medium.is_memory.answer_next(true)
    expect run_command("reduce raw out")
      == refusal("the reduced file is in memory, as on a tmpfs, so put it on a disk")
    expect contents("raw") == night.raw_bytes()

    for _ in 0..2 { Medium.is_memory.answer_next(true) }
    expect run_command("reduce raw out").exit_code == 0
  })
}

test "two runs at once act as if one ran after the other" {
  first = "reduce raw out {small_steps}"
  second = each(first, "reduce raw other {small_steps}", "reduce raw out")
  with_raw(fixtures.night_with_burst(), () => check_concurrent(first, second, busy: ["has locked"]))
}

test "a disk that can't punch holes is reported, and a later run catches up" {
  with_raw(fixtures.night_with_burst(), () => {
    expect run_command("simulate quiet --frames 40").exit_code == 0
    Sparse.is_supported = false
    expect run_command("reduce quiet out")
      == refusal(`can't punch a hole in the raw file: "Operation not supported"`)
    expect run_command("frames quiet 20 21").exit_code == 0

    Sparse.is_supported = true
    expect run_command("reduce quiet out").exit_code == 0
    expect run_command("frames quiet 20 21").stderr.contains("was freed")
  })
}

test "someone else's hole stops the run, which goes on once it's repaired" {
  night = fixtures.night_with_burst()
  with_raw(night, () => {
    _ = reduce_calmly(small_steps)

    (start, end) = (night.recording.offset_of(20) + 100, night.recording.offset_of(20) + 200)
    var stored = contents("raw")
    stored[start..end].fill(0)
    write_file("raw", stored)
    expect run_command("reduce raw out {small_steps}")
      == refusal("frame 20 is not measurements: it was freed or is damaged")

    stored = contents("raw")
    stored[start..end].copy_from(night.raw_bytes()[start..end])
    write_file("raw", stored)
    expect run_command("reduce raw out {small_steps}").exit_code == 0
    expect contents("out") == contents("calm.out")
  })
}

test "the map lists a burst's surroundings and their calibrations" {
  with_raw(fixtures.night_with_burst(), () => {
    expect run_command("reduce raw out {small_steps}").stdout == """
      frames: 23, with a burst in 1
      raw bytes kept: 38,084 of 58,564
      reduced bytes: 48,338

      """
    expect run_command("map out").stdout == """
      start_byte,end_byte,start_frame,end_frame
      0,12288,,
      28672,53248,9,20
      57344,58564,,

      """
  })
}

// The raw file that the model expects a finished run to leave, apart from its checkpoint.
fn eaten(night: Night, freed_blocks: [Bool]) -> List<u8> {
  var stored = night.raw_bytes()
  for block, is_freed in freed_blocks {
    if is_freed { stored[block * 4096..][..4096].fill(0) }
  }

  stored
}

test "a whole run matches the model" (seed: Int) {
  // The channels are repeated, so that the frames are large enough to leave holes.
  (narrow, recipe) = fixtures.random_case(seed)
  channels = narrow.recording.channels
  night = Night.of(narrow.recording.period, narrow.spectra.map(spectrum => {
    List.filled_by(360, channel => spectrum[channel % channels])
  }))

  windows = model.windows(narrow, recipe)
  bursts = windows.flat_map(window => window.bursts)
  needed = model.needed_frames(night.recording, recipe, night.recording.frames, bursts)
  freed = model.freed_blocks(night.recording, needed)
  with_raw(night, () => {
    expect run_command("reduce raw out {recipe}").exit_code == 0
    expect contents("raw")[12288..] == eaten(night, freed)[12288..]
    expect rows("bursts out") == bursts.map(frame => "{frame}")
    expect rows("map out") == model.map_rows(night.recording, freed)
    expect rows("averages out") == windows.flat_map(window => List.filled_by(360, channel => {
      average = window.averages[channel % channels]
      temperature = if average.samples > 0 { "{average.millikelvin}" } else { "" }
      "{window.frames.start},{window.frames.end},{channel},{average.samples},{temperature}"
    }))
  })
}

test "a search keeps a pulse that no one frame has enough of, and leaves the averages alone" {
  with_raw(fixtures.night_with_pulse(), () => {
    write_file("plain.raw", contents("raw"))
    expect run_command("reduce plain.raw plain {small_steps} --burst 45").exit_code == 0
    expect run_command("frames plain.raw 10 20").stderr.contains("was freed")

    expect run_command("reduce raw out {searching}").stdout
      .starts_with("frames: 34, with a burst in 0\npulses: 1\nraw bytes kept: ")
    for frames in ["9 20", "27 28"] { expect run_command("frames raw {frames}").exit_code == 0 }
    expect run_command("frames raw 3 4").stderr.contains("was freed")
    expect rows("averages out") == rows("averages plain")
  })
}

test "wherever a search was killed, its pulse is safe and the same command gives the same files" {
  set_time_limit(120s)
  night = fixtures.night_with_pulse()
  (start, end) = (night.recording.offset_of(9), night.recording.offset_of(20))
  with_raw(night, () => {
    calm = reduce_calmly(searching)

    reduce = "reduce raw out {searching}"
    kill_anywhere(reduce)
    expect contents("raw")[start..end] == night.raw_bytes()[start..end]

    expect run_command(reduce) == calm
    expect_calm_files()
  })
}

test "after any power cut or disk failure, a second search gives the same files" {
  with_raw(fixtures.night_with_pulse(), () => {
    calm = reduce_calmly(searching)

    simulate(() => { _ = run_command("reduce raw out {searching}") })

    expect run_command("reduce raw out {searching}") == calm
    power_loss()
    expect_calm_files()
  })
}

test "a reduction only resumes with the search that it began with, or with none" {
  searches = [
    "",
    " --sweep 6 --first-mhz 1001 --last-mhz 1000",
    " --sweep 7 --first-mhz 1001 --last-mhz 1000",
    " --sweep 6 --first-mhz 1002 --last-mhz 1000",
    " --sweep 6 --first-mhz 1001 --last-mhz 999",
  ]

  (first, second) = each((0, 1), (1, 0), (1, 2), (1, 3), (1, 4))
  options = "--window 3 --neighbors 2 --threshold 50 --burst 45 --margin 1"
  with_raw(fixtures.night_with_pulse(), () => {
    Sparse.is_supported = false
    expect run_command("reduce raw out {options}{searches[first]}").exit_code == 1

    Sparse.is_supported = true
    before = both_files()
    expect run_command("reduce raw out {options}{searches[second]}")
      == refusal("this reduction was begun with {options}{searches[first]}")
    expect both_files() == before
    expect run_command("reduce raw out {options}{searches[first]}").exit_code == 0
  })
}

test "a search doesn't drop a tail whose tracks it can no longer read" {
  night = fixtures.night_with_pulse()
  with_raw(night, () => {
    write_file("copy", contents("raw"))
    expect run_command("reduce raw out {searching}").exit_code == 0

    // The first window ends with frame 2, so frame 10 is the last neighbor of its longest track.
    flip_bit("copy", night.recording.offset_of(10) + 100)
    stopped = refusal("frame 10 is not measurements: it was freed or is damaged")
    expect run_command("reduce copy copy.out {searching}") == stopped

    stored = contents("out")
    first_window = stored[..record_ends(stored, searched_header_size)[0]]
    write_file("out", first_window)
    expect run_command("reduce copy out {searching}") == stopped
    expect contents("out") == first_window
  })
}

test "a search leaves just the model's holes, and its map says so" (seed: Int) {
  // Dead channels make the frames large enough to leave holes. It takes two spikes to make a hit.
  (narrow, options) = fixtures.random_search(seed)
  night = Night.of(narrow.recording.period, narrow.spectra.map(spectrum => {
    List.filled_by(200, channel => if channel % 40 == 0 {
      spectrum.get(channel / 40) else 0
    } else {
      0
    })
  }))

  recipe = Recipe { ..options, burst: 1 }
  var kept = model.windows(night, recipe).flat_map(window => window.bursts)
  for pulse in model.pulses(night, recipe) {
    for frame in pulse.frames.start..pulse.frames.end { kept.push(frame) }
  }

  needed = model.needed_frames(night.recording, recipe, night.recording.frames, kept)
  freed = model.freed_blocks(night.recording, needed)
  with_raw(night, () => {
    expect run_command("reduce raw out {recipe}").exit_code == 0
    expect contents("raw")[12288..] == eaten(night, freed)[12288..]
    expect rows("map out") == model.map_rows(night.recording, freed)
  })
}

test "a simulated pulse is found and kept" {
  set_time_limit(120s)
  band = "--first-mhz 856 --last-mhz 1712"
  with_raw(three_frames(), () => {
    expect run_command("simulate far.raw --frames 4000 --channels 64 --sweep 300 {band}")
      == CommandResult {}
    expect run_command("reduce far.raw far.red --sweep 400 {band}").stdout == """
      frames: 4,000, with a burst in 0
      pulses: 1
      raw bytes kept: 105,344 of 572,288
      reduced bytes: 25,940

      """
    expect rows("pulses far.red") == ["2496,2828,2501,299,64"]

    slip = run_command("reduce far.raw far.red")
    expect slip.exit_code == 1 and slip.stderr.contains("--sweep 400 {band}")
    expect rows("map far.red") == [
      "0,12288,,",
      "290816,294912,1990,2018",
      "344064,425984,2370,2954",
      "430080,434176,2985,3013",
      "569344,572288,3979,4000",
    ]
  })
}

test "a pulse in a falling band is cut off at the recording's end" {
  search = "--sweep 60 --first-mhz 1088 --last-mhz 544"
  with_raw(three_frames(), () => {
    expect run_command("simulate dawn.raw --frames 2550 --channels 32 {search}") == CommandResult {}
    expect run_command("reduce dawn.raw dawn.red --margin 0 {search}").stdout == """
      frames: 2,550, with a burst in 0
      pulses: 1
      raw bytes kept: 17,672 of 206,088
      reduced bytes: 8,774

      """
    expect rows("pulses dawn.red") == ["2500,2550,2501,59,29"]
  })
}

test "a skip is a whole number of windows, and leaves a frame" {
  (options, exit_code) = each(
    ("--skip 1", 2),
    ("--skip 64 --window 3", 2),
    ("--skip -64", 2),
    ("--skip 1.5 --window 1", 2),
    ("--skip 4294967296", 2),
    ("--skip 4294967295 --window 1", 1),
    ("--skip 3 --window 3", 1),
    ("--skip 3 --window 3 --start-over", 1),
  )

  with_raw(three_frames(), () => {
    refused = run_command("reduce raw new {options}")
    expect refused.exit_code == exit_code and refused.stdout == ""
    expect refused.stderr.contains("--skip")
    expect read_file_bytes("new") is none and contents("raw") == three_frames().raw_bytes()
  })
}

test "a skip of 0 changes no byte" {
  with_raw(fixtures.night_with_pulse(), () => {
    options = each(small_steps, searching)
    write_file("plain.raw", contents("raw"))
    plain = run_command("reduce plain.raw plain {options}")
    expect run_command("reduce raw out {options} --skip 0") == plain and plain.exit_code == 0
    expect contents("out") == contents("plain") and contents("raw") == contents("plain.raw")
  })
}

test "the start of a simulated night is left out, and goes back to the disk" {
  with_raw(three_frames(), () => {
    expect run_command("simulate slew.raw --frames 8000 --channels 12") == CommandResult {}
    expect run_command("reduce slew.raw slew.red --skip 100").exit_code == 2
    expect run_command("reduce slew.raw slew.red --skip 8000")
      == refusal("--skip has to be below 8000, or it would skip every frame")
    expect run_command("reduce slew.raw slew.red --window 1600 --skip 4800").stdout == """
      frames: 8,000, with a burst in 2
      raw bytes kept: 25,856 of 300,288
      reduced bytes: 406

      """
    expect rows("map slew.red") == [
      "0,12288,,",
      "262144,266240,6941,7054",
      "278528,286720,7396,7623",
      "299008,300288,7965,8000",
    ]

    expect rows("averages slew.red") == [
      "4800,6400,0,1594,29985",
      "4800,6400,1,1596,30008",
      "4800,6400,2,1596,29987",
      "4800,6400,3,1594,29961",
      "4800,6400,4,1597,30016",
      "4800,6400,5,1596,30001",
      "4800,6400,6,1593,29990",
      "4800,6400,7,1596,30004",
      "4800,6400,8,1596,29953",
      "4800,6400,9,1597,29959",
      "4800,6400,10,1597,29997",
      "4800,6400,11,1596,30007",
      "6400,8000,0,1594,30028",
      "6400,8000,1,1594,30068",
      "6400,8000,2,1594,30041",
      "6400,8000,3,1593,30076",
      "6400,8000,4,1592,30063",
      "6400,8000,5,1589,30051",
      "6400,8000,6,1594,30071",
      "6400,8000,7,1593,30073",
      "6400,8000,8,1590,30063",
      "6400,8000,9,1594,30053",
      "6400,8000,10,1593,30058",
      "6400,8000,11,1595,30074",
    ]
  })
}

test "a simulated search skips its first pulse" {
  set_time_limit(120s)
  search = "--sweep 300 --first-mhz 856 --last-mhz 1712"
  with_raw(three_frames(), () => {
    expect run_command("simulate far.raw --frames 8000 --channels 64 {search}") == CommandResult {}
    expect run_command("reduce far.raw far.red --skip 3200 {search}").stdout == """
      frames: 8,000, with a burst in 0
      pulses: 1
      raw bytes kept: 96,000 of 1,132,288
      reduced bytes: 30,740

      """
  })
}

test "a skipped burst is freed, but a later one keeps the skipped frames around it" {
  with_raw(fixtures.night_with_burst(), () => {
    write_file("late.raw", contents("raw"))
    expect run_command("reduce late.raw late {small_steps} --skip 15").exit_code == 0
    expect rows("bursts late").is_empty()
    expect run_command("frames late.raw 13 14").stderr.contains("was freed")

    expect run_command("reduce raw out --window 3 --margin 5 --skip 12").exit_code == 0
    expect rows("bursts out") == ["13"]
    for frames in ["0 1", "8 19"] { expect run_command("frames raw {frames}").exit_code == 0 }
    expect run_command("frames raw 4 5").stderr.contains("was freed")
  })
}

test "a reduction only resumes with the skip that it began with" {
  skips = ["", " --skip 6", " --skip 9"]
  (first, second) = each((0, 1), (1, 0), (1, 2), (2, 1))
  search = each("", " --sweep 6 --first-mhz 1001 --last-mhz 1000")
  options = "--window 3 --neighbors 2 --threshold 50 --burst 45 --margin 1{search}"
  with_raw(fixtures.night_with_pulse(), () => {
    Sparse.is_supported = false
    expect run_command("reduce raw out {options}{skips[first]}").exit_code == 1

    Sparse.is_supported = true
    before = both_files()
    expect run_command("reduce raw out {options}{skips[second]}")
      == refusal("this reduction was begun with {options}{skips[first]}")
    expect both_files() == before
    expect run_command("reduce raw out {options}{skips[first]}").exit_code == 0
  })
}

test "skipped frames don't lengthen the step that a copy may take for its own" {
  options = "{small_steps} --skip 15"
  with_raw(fixtures.night_with_burst(), () => {
    write_file("copy", contents("raw"))
    expect run_command("reduce raw out {options}").exit_code == 0
    header_size = plain_header_size + skip_size
    three_windows = contents("out")[..header_size + 3 * window_size]
    write_file("out", three_windows)

    // The copy's run was killed just after its first checkpoint.
    set_checkpoint("copy", header_size)

    expect run_command("reduce copy out {options}") == refusal(ahead_of_copy)
    expect contents("out") == three_windows
  })
}

test "a run that can't make its first window frees nothing" {
  night = fixtures.night_with_burst()
  with_raw(night, () => {
    frame = each(9, 13, 15, 18)
    flip_bit("raw", night.recording.offset_of(frame) + 100)
    frames = contents("raw")[12288..]
    expect run_command("reduce raw out {small_steps} --skip 15")
      == refusal("frame {frame} is not measurements: it was freed or is damaged")
    expect contents("raw")[12288..] == frames
  })
}

test "damage in a skipped frame stops the run just if a window is computed from it" {
  set_time_limit(120s)
  (frames, period, skip) = (each(9, 12), each(2, 3, 4, 9), each(6, 8))
  night = Night.of(period, List.filled_by(frames, frame => List.filled(2, u16(100 + 30 * frame))))
  search: Search? = each(none, Search { sweep: 2, first_mhz: 1, last_mhz: 2 })
  recipe = Recipe { window: 2, neighbors: each(1, 5), threshold: 1, burst: 100, skip, search }
  frame = each(0..skip)
  with_raw(night, () => {
    calm = reduce_calmly("{recipe}")

    flip_bit("raw", night.recording.offset_of(frame) + 9)
    ending = run_command("reduce raw out {recipe}")
    if model.is_computed_from(night.recording, recipe, frame) {
      expect ending == refusal("frame {frame} is not measurements: it was freed or is damaged")
    } else {
      expect ending == calm and contents("out") == contents("calm.out")
    }
  })
}

test "whatever else is skipped and damaged, each later window is as it is without a skip" (
  seed: Int,
) {
  (night, recipe) = if each(true, false) {
    fixtures.random_case(seed)
  } else {
    fixtures.random_search(seed)
  }

  with_raw(night, () => {
    write_file("whole.raw", contents("raw"))
    expect run_command("reduce whole.raw whole {Recipe { ..recipe, skip: 0 }}").exit_code == 0

    for frame in 0..recipe.skip {
      if not model.is_computed_from(night.recording, recipe, frame) {
        flip_bit("raw", night.recording.offset_of(frame) + 9)
      }
    }

    expect run_command("reduce raw out {recipe}").exit_code == 0
    expect stored_windows("out") == stored_windows("whole")[recipe.skip / recipe.window..]
  })
}

test "wherever a run that skips damage was killed, the same command gives the same files" {
  set_time_limit(120s)
  options = skipping + each("", " --sweep 6 --first-mhz 1001 --last-mhz 1000")
  with_raw_bytes(night_with_damaged_start(), () => {
    calm = reduce_calmly(options)

    reduce = "reduce raw out {options}"
    kill_anywhere(reduce)

    expect run_command(reduce) == calm
    expect_calm_files()
  })
}

test "after any power cut or disk failure, a run that skips damage gives the same files" {
  with_raw_bytes(night_with_damaged_start(), () => {
    calm = reduce_calmly(skipping)

    simulate(() => { _ = run_command("reduce raw out {skipping}") })

    expect run_command("reduce raw out {skipping}") == calm
    power_loss()
    expect_calm_files()
  })
}

test "skipped damage isn't taken for a hole beside a torn checkpoint, or dead channels" {
  // Frame 2 has whole blocks of zeros, and is intact.
  night =
    Night.of(3, List.filled_by(9, frame => List.filled(5000, u16(if frame == 2 { 0 } else { 7 }))))
  with_raw(night, () => {
    flip_bit("raw", night.recording.offset_of(each(1, 3)) + 100)
    if each(true, false) { flip_bit("raw", 8196) }
    expect run_command("reduce raw out --window 3 --neighbors 1 --skip 6").exit_code == 0
  })
}

test "a run that damage stopped before it freed anything can be started over past it" {
  with_raw_bytes(night_with_damaged_start(), () => {
    calm = reduce_calmly(skipping)
    expect run_command("reduce raw first {small_steps} --skip {each(0, 12)}").exit_code == 1

    expect run_command("reduce raw out {skipping}") == refusal(needs_flag)
    expect run_command("reduce raw out {skipping} --start-over") == calm
    expect_calm_files()
  })
}

test "skipping an earlier reduction's holes doesn't let what its map lists be freed" {
  night = fixtures.night_with_burst()
  with_raw(night, () => {
    // This only frees frames before the burst's margin, which begins with frame 6.
    expect run_command("reduce raw first --margin 7").exit_code == 0
    expect rows("map first") == ["0,16384,0,2", "20480,58564,5,23"]

    (fill, message) = each(
      (none, "this raw file already has a reduced file, so name that one"),
      (some(u8(0)), "the raw file has holes and has lost frames, so it may have been reduced"),
      (some(u8(1)), "both copies of the raw file's checkpoint are damaged"),
    )

    var stored = contents("raw")
    if fill is some(byte) { stored[4096..12288].fill(byte) }
    write_file("raw", stored)

    slip = run_command("reduce raw out {small_steps} --skip 18" + each("", " --start-over"))
    expect contents("raw") == stored and read_file_bytes("out") is none
    expect slip == refusal(message)
  })
}

test "wherever a hole is, no skip lets a file with no checkpoint pass for new" {
  night = Night.of(2, List.filled(9, List.filled(each(300, 2042, 5000), u16(7))))
  with_raw(night, () => {
    var stored = night.raw_bytes()
    stored[4096 * each(3..stored.size / 4096)..][..4096].fill(0)
    write_file("raw", stored)

    expect run_command("reduce raw out --window 1 --neighbors 1 --skip {each(1..9)}")
      == refusal("the raw file has holes and has lost frames, so it may have been reduced")
  })
}

test "wherever a run that skips unwritten frames was killed, the same command finishes it" {
  set_time_limit(120s)
  options = "{small_steps} --skip 15"
  with_raw(fixtures.night_with_burst(), () => {
    calm = reduce_calmly(options)
    leave_unwritten(3, 4)

    reduce = "reduce raw out {options}"
    kill_anywhere(reduce)

    expect run_command(reduce) == calm
    expect_calm_files()
  })
}

test "a reduction that had begun frees no more, if a window needs an unwritten frame" {
  with_raw(fixtures.night_with_burst(), () => {
    Sparse.is_supported = false
    expect run_command("reduce raw out {small_steps}").exit_code == 1
    Sparse.is_supported = true
    leave_unwritten(13, 1)

    before = both_files()
    expect run_command("reduce raw out {small_steps}") == refusal(
      "part of the raw file was reserved but never written, and frame 20 is not measurements"
    )
    expect both_files() == before
  })
}

test "unwritten frames don't rule out starting over, and freed ones do" {
  is_freed = each(false, true)
  with_raw(fixtures.night_with_burst(), () => {
    leave_unwritten(3, 1)
    margin = if is_freed { 1 } else { 1000 }
    expect run_command(
      "reduce raw first --window 3 --neighbors 2 --margin {margin} --skip 12"
    ).exit_code == 0

    before = contents("raw")
    ending = run_command("reduce raw out {small_steps} --skip 12 --start-over")
    if is_freed {
      expect ending == refusal("this raw file already has a reduced file, so name that one")
      expect contents("raw") == before
    } else {
      expect ending.exit_code == 0
    }
  })
}
