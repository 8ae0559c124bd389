// What `--skip` leaves out, and what damage it passes over.
import server/scenarios { CommandResult, run_command, write_file }
import ../fixtures { FakeMedium, FakeSparse, Night }
import ../medium { Medium }
import ../model
import ../recipe { Recipe }
import ../search { Search }
import ../sparse { Sparse }
import ./helpers {
  contents, flip_bit, reduce_calmly, refusal, rows, searching, small_steps, stored_windows,
  three_frames, with_raw,
}

with scenarios, Sparse = FakeSparse {}, Medium = FakeMedium {}

test "a skip of 0 changes no byte" {
  with_raw(fixtures.night_with_pulse(), () => {
    options = each(small_steps, searching)
    write_file("plain.raw", contents("raw"))
    plain = run_command("reduce plain.raw plain {options}")
    expect run_command("reduce raw out {options} --skip 0") == plain and plain.exit_code == 0
    expect contents("out") == contents("plain") and contents("raw") == contents("plain.raw")
  })
}

test "the start of a simulated night is left out, and goes back to the disk" {
  with_raw(three_frames(), () => {
    expect run_command("simulate slew.raw --frames 8000 --channels 12") == CommandResult {}
    expect run_command("reduce slew.raw slew.red --skip 100").exit_code == 2
    expect run_command("reduce slew.raw slew.red --skip 8000")
      == refusal("--skip has to be below 8000, or it would skip every frame")
    expect run_command("reduce slew.raw slew.red --window 1600 --skip 4800").stdout == """
      frames: 8,000, with a burst in 2
      raw bytes kept: 25,856 of 300,288
      reduced bytes: 406

      """
    expect rows("map slew.red") == [
      "0,12288,,",
      "262144,266240,6941,7054",
      "278528,286720,7396,7623",
      "299008,300288,7965,8000",
    ]

    expect rows("averages slew.red") == [
      "4800,6400,0,1594,29985",
      "4800,6400,1,1596,30008",
      "4800,6400,2,1596,29987",
      "4800,6400,3,1594,29961",
      "4800,6400,4,1597,30016",
      "4800,6400,5,1596,30001",
      "4800,6400,6,1593,29990",
      "4800,6400,7,1596,30004",
      "4800,6400,8,1596,29953",
      "4800,6400,9,1597,29959",
      "4800,6400,10,1597,29997",
      "4800,6400,11,1596,30007",
      "6400,8000,0,1594,30028",
      "6400,8000,1,1594,30068",
      "6400,8000,2,1594,30041",
      "6400,8000,3,1593,30076",
      "6400,8000,4,1592,30063",
      "6400,8000,5,1589,30051",
      "6400,8000,6,1594,30071",
      "6400,8000,7,1593,30073",
      "6400,8000,8,1590,30063",
      "6400,8000,9,1594,30053",
      "6400,8000,10,1593,30058",
      "6400,8000,11,1595,30074",
    ]
  })
}

test "a simulated search skips its first pulse" {
  set_time_limit(120s)
  search = "--sweep 300 --first-mhz 856 --last-mhz 1712"
  with_raw(three_frames(), () => {
    expect run_command("simulate far.raw --frames 8000 --channels 64 {search}") == CommandResult {}
    expect run_command("reduce far.raw far.red --skip 3200 {search}").stdout == """
      frames: 8,000, with a burst in 0
      pulses: 1
      raw bytes kept: 96,000 of 1,132,288
      reduced bytes: 30,740

      """
  })
}

test "a skipped burst is freed, but a later one keeps the skipped frames around it" {
  with_raw(fixtures.night_with_burst(), () => {
    write_file("late.raw", contents("raw"))
    expect run_command("reduce late.raw late {small_steps} --skip 15").exit_code == 0
    expect rows("bursts late").is_empty()
    expect run_command("frames late.raw 13 14").stderr.contains("was freed")

    expect run_command("reduce raw out --window 3 --margin 5 --skip 12").exit_code == 0
    expect rows("bursts out") == ["13"]
    for frames in ["0 1", "8 19"] { expect run_command("frames raw {frames}").exit_code == 0 }
    expect run_command("frames raw 4 5").stderr.contains("was freed")
  })
}

test "a run that can't make its first window frees nothing" {
  night = fixtures.night_with_burst()
  with_raw(night, () => {
    frame = each(9, 13, 15, 18)
    flip_bit("raw", night.recording.offset_of(frame) + 100)
    frames = contents("raw")[12288..]
    expect run_command("reduce raw out {small_steps} --skip 15")
      == refusal("frame {frame} is not measurements: it was freed or is damaged")
    expect contents("raw")[12288..] == frames
  })
}

test "damage in a skipped frame stops the run just if a window is computed from it" {
  set_time_limit(120s)
  (frames, period, skip) = (each(9, 12), each(2, 3, 4, 9), each(6, 8))
  night = Night.of(period, List.filled_by(frames, frame => List.filled(2, u16(100 + 30 * frame))))
  search: Search? = each(none, Search { sweep: 2, first_mhz: 1, last_mhz: 2 })
  recipe = Recipe { window: 2, neighbors: each(1, 5), threshold: 1, burst: 100, skip, search }
  frame = each(0..skip)
  with_raw(night, () => {
    calm = reduce_calmly("{recipe}")

    flip_bit("raw", night.recording.offset_of(frame) + 9)
    ending = run_command("reduce raw out {recipe}")
    if model.is_computed_from(night.recording, recipe, frame) {
      expect ending == refusal("frame {frame} is not measurements: it was freed or is damaged")
    } else {
      expect ending == calm and contents("out") == contents("calm.out")
    }
  })
}

test "whatever else is skipped and damaged, each later window is as it is without a skip" (
  seed: Int,
) {
  (night, recipe) = if each(true, false) {
    fixtures.random_case(seed)
  } else {
    fixtures.random_search(seed)
  }

  with_raw(night, () => {
    write_file("whole.raw", contents("raw"))
    expect run_command("reduce whole.raw whole {Recipe { ..recipe, skip: 0 }}").exit_code == 0

    for frame in 0..recipe.skip {
      if not model.is_computed_from(night.recording, recipe, frame) {
        flip_bit("raw", night.recording.offset_of(frame) + 9)
      }
    }

    expect run_command("reduce raw out {recipe}").exit_code == 0
    expect stored_windows("out") == stored_windows("whole")[recipe.skip / recipe.window..]
  })
}

test "skipped damage isn't taken for a hole beside a torn checkpoint, or dead channels" {
  // Frame 2 has whole blocks of zeros, and is intact.
  night =
    Night.of(3, List.filled_by(9, frame => List.filled(5000, u16(if frame == 2 { 0 } else { 7 }))))
  with_raw(night, () => {
    flip_bit("raw", night.recording.offset_of(each(1, 3)) + 100)
    if each(true, false) { flip_bit("raw", 8196) }
    expect run_command("reduce raw out --window 3 --neighbors 1 --skip 6").exit_code == 0
  })
}
