// When `--start-over` is needed, and when it's refused.
import server/scenarios { CommandResult, read_file_bytes, run_command, write_file }
import ../fixtures { FakeMedium, FakeSparse, plain_header_size }
import ../medium { Medium }
import ../sparse { Sparse }
import ./helpers {
  both_files, contents, expect_calm_files, leave_unwritten, night_with_damaged_start, reduce_calmly,
  refusal, rows, skipping, small_steps, three_frames, with_raw, with_raw_bytes,
}

with scenarios, Sparse = FakeSparse {}, Medium = FakeMedium {}

const needs_flag =
  "this raw file already has a reduced file, so name that one, or void it with --start-over"

test "a margin that was too large is given up once, and only when asked" {
  with_raw(three_frames(), () => {
    write_file("results/friday/note.txt", "clear sky\n")
    expect run_command("simulate night.raw --frames 3000 --channels 8") == CommandResult {}
    expect run_command("reduce night.raw results/friday/all.red --margin 3000").stdout == """
      frames: 3,000, with a burst in 2
      raw bytes kept: 96,288 of 96,288
      reduced bytes: 3,306

      """
    expect run_command("reduce night.raw small.red") == refusal(needs_flag)
    powers = [4264, 4306, 4349, 4391, 4434, 4477, 4519, 4562]
    expect rows("frames night.raw 1000 1001")
      == List.filled_by(8, channel => "1000,calibration,{channel},{powers[channel]}")

    for _ in 0..2 {
      expect run_command("reduce night.raw small.red --start-over").stdout == """
        frames: 3,000, with a burst in 2
        raw bytes kept: 26,656 of 96,288
        reduced bytes: 3,414

        """
    }

    expect run_command("reduce night.raw third.red --start-over --margin 0")
      == refusal("this raw file already has a reduced file, so name that one")
    expect rows("map small.red")
      == ["0,12288,,", "65536,69632,1902,2048", "77824,86016,2341,2633", "94208,96288,2926,3000"]
  })
}

test "a second name doesn't eat what a finished map lists" {
  with_raw(fixtures.night_with_burst(), () => {
    expect run_command("reduce raw first --margin 100000").exit_code == 0
    stored = contents("raw")

    slip = run_command("reduce raw second {small_steps}")
    expect run_command("frames raw 0 23").exit_code == 0
    expect slip == refusal(needs_flag)
    expect contents("raw") == stored and read_file_bytes("second") is none
  })
}

test "a reduction that has freed nothing can be begun again with other options" {
  with_raw(fixtures.night_with_burst(), () => {
    _ = reduce_calmly(small_steps)
    expect run_command("reduce raw abandoned --window 1 --margin 1000").exit_code == 0

    simulate(() => { _ = run_command("reduce raw out {small_steps} --start-over") })

    expect run_command("reduce raw out {small_steps} --start-over").exit_code == 0
    expect_calm_files()
  })
}

test "starting over never replaces a file, and isn't suggested where it would have to" {
  (name, message) = each(
    ("notes", `"notes": it already exists`),
    (
      "first",
      "this reduction was begun with --window 3 --neighbors 2 --threshold 50 --burst 25 --margin 99",
    ),
  )

  with_raw(fixtures.night_with_burst(), () => {
    write_file("notes", "clear sky\n")
    expect run_command("reduce raw first --window 3 --neighbors 2 --margin 99").exit_code == 0

    before = (contents("raw"), contents(name))
    expect run_command("reduce raw {name}" + each("", " --start-over")) == refusal(message)
    expect (contents("raw"), contents(name)) == before
  })
}

test "a bare header, as a killed start leaves, doesn't stand in for the flag" {
  with_raw(fixtures.night_with_burst(), () => {
    _ = reduce_calmly("")
    expect run_command("reduce raw first --margin 1000").exit_code == 0
    write_file("out", contents("calm.out")[..plain_header_size])

    before = both_files()
    expect run_command("reduce raw out") == refusal(needs_flag)
    expect both_files() == before
  })
}

test "last night's results never let tonight's frames be freed" {
  with_raw(fixtures.night_with_burst(), () => {
    expect run_command("reduce raw out {small_steps}").exit_code == 0
    results = contents("out")

    // The recorder reuses the file, and leaves last night's checkpoint in it.
    var tonight = fixtures.night_with_burst()
    tonight.recording.id += 1
    var stored = tonight.raw_bytes()
    stored[4096..12288].copy_from(contents("raw")[4096..12288])
    write_file("raw", stored)

    expect run_command("reduce raw out {small_steps}") == refusal(`"out": it already exists`)
    expect contents("raw") == stored and contents("out") == results
    expect run_command("reduce raw new {small_steps}") == refusal(needs_flag)
    expect run_command("reduce raw new {small_steps} --start-over").exit_code == 0
  })
}

test "a run that damage stopped before it freed anything can be started over past it" {
  with_raw_bytes(night_with_damaged_start(), () => {
    calm = reduce_calmly(skipping)
    expect run_command("reduce raw first {small_steps} --skip {each(0, 12)}").exit_code == 1

    expect run_command("reduce raw out {skipping}") == refusal(needs_flag)
    expect run_command("reduce raw out {skipping} --start-over") == calm
    expect_calm_files()
  })
}

test "skipping an earlier reduction's holes doesn't let what its map lists be freed" {
  night = fixtures.night_with_burst()
  with_raw(night, () => {
    // This only frees frames before the burst's margin, which begins with frame 6.
    expect run_command("reduce raw first --margin 7").exit_code == 0
    expect rows("map first") == ["0,16384,0,2", "20480,58564,5,23"]

    (fill, message) = each(
      (none, "this raw file already has a reduced file, so name that one"),
      (some(u8(0)), "the raw file has holes and has lost frames, so it may have been reduced"),
      (some(u8(1)), "both copies of the raw file's checkpoint are damaged"),
    )

    var stored = contents("raw")
    if fill is some(byte) { stored[4096..12288].fill(byte) }
    write_file("raw", stored)

    slip = run_command("reduce raw out {small_steps} --skip 18" + each("", " --start-over"))
    expect contents("raw") == stored and read_file_bytes("out") is none
    expect slip == refusal(message)
  })
}

test "unwritten frames don't rule out starting over, and freed ones do" {
  is_freed = each(false, true)
  with_raw(fixtures.night_with_burst(), () => {
    leave_unwritten(3, 1)
    margin = if is_freed { 1 } else { 1000 }
    expect run_command(
      "reduce raw first --window 3 --neighbors 2 --margin {margin} --skip 12"
    ).exit_code == 0

    before = contents("raw")
    ending = run_command("reduce raw out {small_steps} --skip 12 --start-over")
    if is_freed {
      expect ending == refusal("this raw file already has a reduced file, so name that one")
      expect contents("raw") == before
    } else {
      expect ending.exit_code == 0
    }
  })
}
