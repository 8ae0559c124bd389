// These tests run the real main on a simulated machine.
import glue
import sim
import server/scenarios {
  check_concurrent, read_file_bytes, run_command, set_disk_fault, start_command, wait_for,
  write_file,
}
import ./checkpoint { Checkpoint }
import ./fixtures { FakeMedium, FakeSparse, Night, done_size, plain_header_size, survivor_size }
import ./medium { Medium }
import ./sparse { Sparse }
import ./scenes/helpers {
  both_files, contents, flip_bit, interrupt_anywhere, leave_unwritten, next_night, reduce_calmly,
  refusal, six_frames, small_steps, three_frames, window_records_end, window_size, with_raw,
}

with scenarios, Sparse = FakeSparse {}, Medium = FakeMedium {}

test "a search's options come all together, in range, and with two different frequencies" {
  options = each(
    "--sweep 9",
    "--first-mhz 1",
    "--last-mhz 2",
    "--first-mhz 1 --last-mhz 2",
    "--sweep 9 --first-mhz 1",
    "--sweep 9 --last-mhz 2",
    "--sweep 0 --first-mhz 1 --last-mhz 2",
    "--sweep 4097 --first-mhz 1 --last-mhz 2",
    "--sweep 9 --first-mhz 0 --last-mhz 2",
    "--sweep 9 --first-mhz 1 --last-mhz 65536",
    "--sweep 9 --first-mhz 1.5 --last-mhz 2",
    "--sweep 9 --first-mhz 2 --last-mhz 2",
  )

  with_raw(three_frames(), () => {
    expect run_command("simulate new {options}").exit_code == 2
    expect run_command("reduce raw new {options}").exit_code == 2
    expect read_file_bytes("new") is none and contents("raw") == three_frames().raw_bytes()
  })
}

test "a slip of the operator's changes nothing" {
  (command, message) = each(
    ("reduce raw raw", "the raw file and the reduced file are the same file"),
    ("reduce out raw", "the raw file has no valid header"),
    ("reduce gone new", `"gone": no such file or folder`),
    ("reduce raw new", "this raw file already has a reduced file, so name that one"),
    ("reduce raw fresh", "the reduced file isn't the one that this raw file has, or it's damaged"),
    ("reduce fresh out", `"out": it already exists`),
    ("reduce fresh raw", `"raw": it already exists`),
    (
      "reduce raw out --margin 0",
      "this reduction was begun with --window 3 --neighbors 2 --threshold 50 --burst 25 --margin 1",
    ),
  )

  with_raw(fixtures.night_with_burst(), () => {
    write_file("fresh", contents("raw"))
    expect run_command("reduce raw out {small_steps}").exit_code == 0

    names = ["raw", "out", "fresh", "new", "gone"]
    before = names.map(name => read_file_bytes(name))
    expect run_command(command + each("", " --start-over")) == refusal(message)
    expect names.map(name => read_file_bytes(name)) == before
  })
}

// Reduces raw into out, and calls `change` just before any one of the run's file operations.
// Returns none if the run hadn't made out by then, or had ended.
fn reduce_beside(change: concurrent fn() -> Int) -> Int? {
  try interrupt_anywhere("reduce raw out {small_steps}", _ => {
    if read_file_bytes("out") is none { none } else { change() }
  })
}

test "whenever tonight's recording is written over last night's, it isn't eaten or averaged" {
  tonight = next_night().raw_bytes()
  written = tonight[..each(0, 30_000, tonight.size)]
  with_raw(fixtures.night_with_burst(), () => {
    _ = reduce_calmly(small_steps)

    earlier_punches = reduce_beside(() => {
      write_file("raw", written)
      Sparse.punch.calls.size
    }) else return

    expect Sparse.punch.calls.size == earlier_punches
    expect written.is_empty() or contents("raw")[12288..] == written[12288..]
    expect contents("calm.out").starts_with(contents("out"))
  })
}

test "a run stops if its reduced file is emptied" {
  with_raw(fixtures.night_with_burst(), () => {
    reduce = "reduce raw out {small_steps}"
    (ending, _) =
      sim.pause_at_file_operation(50, 1m, () => run_command(reduce), _ => write_file("out", []))
    expect ending == refusal(`"out": it has changed since it was read`)
    expect run_command("frames raw 21 22").exit_code == 0
  })
}

// Holes are proved to wait for their checkpoint, so this only has to look at that.
test "whenever the reduced file is cut or written over, no later results are counted as saved" {
  with_raw(fixtures.night_with_burst(), () => {
    write_file("other.raw", next_night().raw_bytes())
    expect run_command("reduce other.raw other.out {small_steps}").exit_code == 0

    (name, percent) = each(("out", 0), ("out", 90), ("other.out", 100))
    earlier_size = reduce_beside(() => {
      size = contents("out").size
      write_file("out", contents(name).first_items(size * percent / 100))
      size
    }) else return

    for offset in [4096, 8192] {
      saved = Checkpoint.decode(contents("raw")[offset..][..24]) else Checkpoint {}
      expect saved.size <= earlier_size
    }
  })
}

test "a reduced file whose size changes during a sync stops the run before that checkpoint" {
  with_raw(fixtures.night_with_burst(), () => {
    set_disk_fault(:slow(10s))
    run = start_command("reduce raw out {small_steps}")

    // These are its sizes while the first window, the last ones and the map are being synced.
    map_size = 3 * survivor_size + done_size
    size = each(plain_header_size + window_size, window_records_end, window_records_end + map_size)
    wait_for(1h, () => read_file_bytes("out")?.size == size)
    stored = contents("raw")
    write_file("out", (contents("out") + [0])[..each(1000, size - 1, size + 1)])

    exit_code = run.wait_for_exit(1h)
    expect contents("raw") == stored
    expect exit_code == 1
      and run.stderr() == refusal(`"out": it has changed since it was read`).stderr
  })
}

test "results that were damaged or cut short aren't built on" {
  with_raw(fixtures.night_with_burst(), () => {
    expect run_command("reduce raw out {small_steps}").exit_code == 0
    if each(true, false) {
      flip_bit("out", plain_header_size + 16)
    } else {
      write_file("out", contents("out")[..plain_header_size])
    }

    expect run_command("reduce raw out {small_steps}")
      == refusal("the reduced file isn't the one that this raw file has, or it's damaged")
  })
}

test "one damaged copy of the checkpoint is repaired, and two are refused" {
  with_raw(fixtures.night_with_burst(), () => {
    expect run_command("reduce raw out {small_steps}").exit_code == 0
    finished = both_files()

    flip_bit("raw", each(4100, 8196))
    expect run_command("reduce raw out {small_steps}").exit_code == 0
    expect both_files() == finished

    flip_bit("raw", 4100)
    flip_bit("raw", 8196)
    expect run_command("reduce raw out {small_steps}")
      == refusal("both copies of the raw file's checkpoint are damaged")
  })
}

test "a damaged checkpoint doesn't stop a reduction from beginning, if nothing has been freed" {
  with_raw(six_frames(), () => {
    flip_bit("raw", 4100)
    if each(true, false) { flip_bit("raw", 8196) }
    expect run_command("reduce raw out").exit_code == 0
  })
}

test "a checkpoint that's damaged and blank doesn't let a burst's surroundings be freed" {
  var night = fixtures.night_with_burst()
  night.spectra.swap(2, 13)
  with_raw(night, () => {
    expect run_command("reduce raw out --margin 14").exit_code == 0

    (blank, damaged) = each((4096, 8196), (8192, 4100))
    var stored = contents("raw")
    stored[blank..][..4096].fill(0)
    stored[damaged] ^= 1
    write_file("raw", stored)

    slip = run_command("reduce raw new --window 1 --neighbors 1 --margin 0")
    expect run_command("frames raw 5 6").exit_code == 0
    expect slip == refusal("both copies of the raw file's checkpoint are damaged")
    expect contents("raw") == stored
  })
}

test "wherever its hole is, a file with no checkpoint is refused and left alone" {
  night = fixtures.night_with_burst()
  with_raw(night, () => {
    var stored = night.raw_bytes()
    stored[4096 * each(3..stored.size / 4096)..][..4096].fill(0)
    write_file("raw", stored)

    slip = run_command("reduce raw out {small_steps}" + each("", " --start-over"))
    expect contents("raw") == stored and read_file_bytes("out") is none
    expect slip
      == refusal("the raw file has holes and has lost frames, so it may have been reduced")
  })
}

test "nothing begins if the file system can't be asked about holes" {
  night = fixtures.night_with_burst()
  with_raw(night, () => {
    Sparse.next_hole.answer_next(glue.LibraryError { message: "no" })
    expect run_command("reduce raw out") == refusal("can't tell whether the raw file has holes: no")
    expect contents("raw") == night.raw_bytes() and read_file_bytes("out") is none
  })
}

test "results that are only in memory are refused, unless the recording is too" {
  night = fixtures.night_with_burst()
  with_raw(night, () => {
    Medium.is_memory.answer_next(true)
    expect run_command("reduce raw out")
      == refusal("the reduced file is in memory, as on a tmpfs, so put it on a disk")
    expect contents("raw") == night.raw_bytes()

    for _ in 0..2 { Medium.is_memory.answer_next(true) }
    expect run_command("reduce raw out").exit_code == 0
  })
}

test "two runs at once act as if one ran after the other" {
  first = "reduce raw out {small_steps}"
  second = each(first, "reduce raw other {small_steps}", "reduce raw out")
  with_raw(fixtures.night_with_burst(), () => check_concurrent(first, second, busy: ["has locked"]))
}

test "a disk that can't punch holes is reported, and a later run catches up" {
  with_raw(fixtures.night_with_burst(), () => {
    expect run_command("simulate quiet --frames 40").exit_code == 0
    Sparse.is_supported = false
    expect run_command("reduce quiet out")
      == refusal(`can't punch a hole in the raw file: "Operation not supported"`)
    expect run_command("frames quiet 20 21").exit_code == 0

    Sparse.is_supported = true
    expect run_command("reduce quiet out").exit_code == 0
    expect run_command("frames quiet 20 21").stderr.contains("was freed")
  })
}

test "someone else's hole stops the run, which goes on once it's repaired" {
  night = fixtures.night_with_burst()
  with_raw(night, () => {
    _ = reduce_calmly(small_steps)

    (start, end) = (night.recording.offset_of(20) + 100, night.recording.offset_of(20) + 200)
    var stored = contents("raw")
    stored[start..end].fill(0)
    write_file("raw", stored)
    expect run_command("reduce raw out {small_steps}")
      == refusal("frame 20 is not measurements: it was freed or is damaged")

    stored = contents("raw")
    stored[start..end].copy_from(night.raw_bytes()[start..end])
    write_file("raw", stored)
    expect run_command("reduce raw out {small_steps}").exit_code == 0
    expect contents("out") == contents("calm.out")
  })
}

test "a reduction only resumes with the search that it began with, or with none" {
  searches = [
    "",
    " --sweep 6 --first-mhz 1001 --last-mhz 1000",
    " --sweep 7 --first-mhz 1001 --last-mhz 1000",
    " --sweep 6 --first-mhz 1002 --last-mhz 1000",
    " --sweep 6 --first-mhz 1001 --last-mhz 999",
  ]

  (first, second) = each((0, 1), (1, 0), (1, 2), (1, 3), (1, 4))
  options = "--window 3 --neighbors 2 --threshold 50 --burst 45 --margin 1"
  with_raw(fixtures.night_with_pulse(), () => {
    Sparse.is_supported = false
    expect run_command("reduce raw out {options}{searches[first]}").exit_code == 1

    Sparse.is_supported = true
    before = both_files()
    expect run_command("reduce raw out {options}{searches[second]}")
      == refusal("this reduction was begun with {options}{searches[first]}")
    expect both_files() == before
    expect run_command("reduce raw out {options}{searches[first]}").exit_code == 0
  })
}

test "a skip is a whole number of windows, and leaves a frame" {
  (options, exit_code) = each(
    ("--skip 1", 2),
    ("--skip 64 --window 3", 2),
    ("--skip -64", 2),
    ("--skip 1.5 --window 1", 2),
    ("--skip 4294967296", 2),
    ("--skip 4294967295 --window 1", 1),
    ("--skip 3 --window 3", 1),
    ("--skip 3 --window 3 --start-over", 1),
  )

  with_raw(three_frames(), () => {
    refused = run_command("reduce raw new {options}")
    expect refused.exit_code == exit_code and refused.stdout == ""
    expect refused.stderr.contains("--skip")
    expect read_file_bytes("new") is none and contents("raw") == three_frames().raw_bytes()
  })
}

test "a reduction only resumes with the skip that it began with" {
  skips = ["", " --skip 6", " --skip 9"]
  (first, second) = each((0, 1), (1, 0), (1, 2), (2, 1))
  search = each("", " --sweep 6 --first-mhz 1001 --last-mhz 1000")
  options = "--window 3 --neighbors 2 --threshold 50 --burst 45 --margin 1{search}"
  with_raw(fixtures.night_with_pulse(), () => {
    Sparse.is_supported = false
    expect run_command("reduce raw out {options}{skips[first]}").exit_code == 1

    Sparse.is_supported = true
    before = both_files()
    expect run_command("reduce raw out {options}{skips[second]}")
      == refusal("this reduction was begun with {options}{skips[first]}")
    expect both_files() == before
    expect run_command("reduce raw out {options}{skips[first]}").exit_code == 0
  })
}

test "wherever a hole is, no skip lets a file with no checkpoint pass for new" {
  night = Night.of(2, List.filled(9, List.filled(each(300, 2042, 5000), u16(7))))
  with_raw(night, () => {
    var stored = night.raw_bytes()
    stored[4096 * each(3..stored.size / 4096)..][..4096].fill(0)
    write_file("raw", stored)

    expect run_command("reduce raw out --window 1 --neighbors 1 --skip {each(1..9)}")
      == refusal("the raw file has holes and has lost frames, so it may have been reduced")
  })
}

test "a reduction that had begun frees no more, if a window needs an unwritten frame" {
  with_raw(fixtures.night_with_burst(), () => {
    Sparse.is_supported = false
    expect run_command("reduce raw out {small_steps}").exit_code == 1
    Sparse.is_supported = true
    leave_unwritten(13, 1)

    before = both_files()
    expect run_command("reduce raw out {small_steps}") == refusal(
      "part of the raw file was reserved but never written, and frame 20 is not measurements"
    )
    expect both_files() == before
  })
}
