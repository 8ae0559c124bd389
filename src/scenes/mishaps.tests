// The operator's slips, and other programs that touch either file during a run.
import sim
import server/scenarios {
  check_concurrent, read_file_bytes, run_command, set_disk_fault, start_command, wait_for,
  write_file,
}
import ../checkpoint { Checkpoint }
import ../fixtures { FakeMedium, FakeSparse, done_size, plain_header_size, survivor_size }
import ../medium { Medium }
import ../sparse { Sparse }
import ./helpers {
  contents, interrupt_anywhere, next_night, reduce_calmly, refusal, small_steps, window_records_end,
  window_size, with_raw,
}

with scenarios, Sparse = FakeSparse {}, Medium = FakeMedium {}

test "a slip of the operator's changes nothing" {
  (command, message) = each(
    ("reduce raw raw", "the raw file and the reduced file are the same file"),
    ("reduce out raw", "the raw file has no valid header"),
    ("reduce gone new", `"gone": no such file or folder`),
    ("reduce raw new", "this raw file already has a reduced file, so name that one"),
    ("reduce raw fresh", "the reduced file isn't the one that this raw file has, or it's damaged"),
    ("reduce fresh out", `"out": it already exists`),
    ("reduce fresh raw", `"raw": it already exists`),
    (
      "reduce raw out --margin 0",
      "this reduction was begun with --window 3 --neighbors 2 --threshold 50 --burst 25 --margin 1",
    ),
  )

  with_raw(fixtures.night_with_burst(), () => {
    write_file("fresh", contents("raw"))
    expect run_command("reduce raw out {small_steps}").exit_code == 0

    names = ["raw", "out", "fresh", "new", "gone"]
    before = names.map(name => read_file_bytes(name))
    expect run_command(command + each("", " --start-over")) == refusal(message)
    expect names.map(name => read_file_bytes(name)) == before
  })
}

test "results that are only in memory are refused, unless the recording is too" {
  night = fixtures.night_with_burst()
  with_raw(night, () => {
    Medium.is_memory.answer_next(true)
    expect run_command("reduce raw out")
      == refusal("the reduced file is in memory, as on a tmpfs, so put it on a disk")
    expect contents("raw") == night.raw_bytes()

    for _ in 0..2 { Medium.is_memory.answer_next(true) }
    expect run_command("reduce raw out").exit_code == 0
  })
}

test "two runs at once act as if one ran after the other" {
  first = "reduce raw out {small_steps}"
  second = each(first, "reduce raw other {small_steps}", "reduce raw out")
  with_raw(fixtures.night_with_burst(), () => check_concurrent(first, second, busy: ["has locked"]))
}

// Reduces raw into out, and calls `change` just before any one of the run's file operations.
// Returns none if the run hadn't made out by then, or had ended.
fn reduce_beside(change: concurrent fn() -> Int) -> Int? {
  try interrupt_anywhere("reduce raw out {small_steps}", _ => {
    if read_file_bytes("out") is none { none } else { change() }
  })
}

test "whenever tonight's recording is written over last night's, it isn't eaten or averaged" {
  tonight = next_night().raw_bytes()
  written = tonight[..each(0, 30_000, tonight.size)]
  with_raw(fixtures.night_with_burst(), () => {
    _ = reduce_calmly(small_steps)

    earlier_punches = reduce_beside(() => {
      write_file("raw", written)
      Sparse.punch.calls.size
    }) else return

    expect Sparse.punch.calls.size == earlier_punches
    expect written.is_empty() or contents("raw")[12288..] == written[12288..]
    expect contents("calm.out").starts_with(contents("out"))
  })
}

test "a run stops if its reduced file is emptied" {
  with_raw(fixtures.night_with_burst(), () => {
    reduce = "reduce raw out {small_steps}"
    (ending, _) =
      sim.pause_at_file_operation(50, 1m, () => run_command(reduce), _ => write_file("out", []))
    expect ending == refusal(`"out": it has changed since it was read`)
    expect run_command("frames raw 21 22").exit_code == 0
  })
}

// Holes are proved to wait for their checkpoint, so this only has to look at that.
test "whenever the reduced file is cut or written over, no later results are counted as saved" {
  with_raw(fixtures.night_with_burst(), () => {
    write_file("other.raw", next_night().raw_bytes())
    expect run_command("reduce other.raw other.out {small_steps}").exit_code == 0

    (name, percent) = each(("out", 0), ("out", 90), ("other.out", 100))
    earlier_size = reduce_beside(() => {
      size = contents("out").size
      write_file("out", contents(name).first_items(size * percent / 100))
      size
    }) else return

    for offset in [4096, 8192] {
      saved = Checkpoint.decode(contents("raw")[offset..][..24]) else Checkpoint {}
      expect saved.size <= earlier_size
    }
  })
}

test "a reduced file whose size changes during a sync stops the run before that checkpoint" {
  with_raw(fixtures.night_with_burst(), () => {
    set_disk_fault(:slow(10s))
    run = start_command("reduce raw out {small_steps}")

    // These are its sizes while the first window, the last ones and the map are being synced.
    map_size = 3 * survivor_size + done_size
    size = each(plain_header_size + window_size, window_records_end, window_records_end + map_size)
    wait_for(1h, () => read_file_bytes("out")?.size == size)
    stored = contents("raw")
    write_file("out", (contents("out") + [0])[..each(1000, size - 1, size + 1)])

    exit_code = run.wait_for_exit(1h)
    expect contents("raw") == stored
    expect exit_code == 1
      and run.stderr() == refusal(`"out": it has changed since it was read`).stderr
  })
}
