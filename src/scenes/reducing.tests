// The results and the holes of runs that nothing disturbs.
import server/scenarios { CommandResult, run_command, write_file }
import ../fixtures { FakeMedium, FakeSparse, Night }
import ../medium { Medium }
import ../model
import ../recipe { Recipe }
import ../sparse { Sparse }
import ./helpers {
  contents, last_column, refusal, rows, searching, six_frames, small_steps, three_frames, with_raw,
}

with scenarios, Sparse = FakeSparse {}, Medium = FakeMedium {}

test "reduce writes averages and bursts" {
  with_raw(six_frames(), () => {
    expect run_command("reduce raw out --window 4").exit_code == 0
    expect run_command("bursts out") == CommandResult { stdout: "frame\n3\n" }
    expect run_command("averages out").stdout == """
      start_frame,end_frame,channel,samples,millikelvin
      0,4,0,2,2050
      0,4,1,0,
      4,6,0,2,2100
      4,6,1,0,

      """
  })
}

test "interference in one calibration spoils no average" {
  levels = List.filled_by(3000, frame => {
    u16(if frame == 1000 { 16_000 } else if frame % 500 == 0 { 4000 } else { 6000 })
  })

  var night = Night.of(500, levels.map(level => List.filled(1, level)))
  night.recording.calibrator = 20_000
  with_raw(night, () => {
    expect run_command("reduce raw out").exit_code == 0
    expect last_column("averages out") == List.filled(47, 30_000)
  })
}

test "the map lists a burst's surroundings and their calibrations" {
  with_raw(fixtures.night_with_burst(), () => {
    expect run_command("reduce raw out {small_steps}").stdout == """
      frames: 23, with a burst in 1
      raw bytes kept: 38,084 of 58,564
      reduced bytes: 48,338

      """
    expect run_command("map out").stdout == """
      start_byte,end_byte,start_frame,end_frame
      0,12288,,
      28672,53248,9,20
      57344,58564,,

      """
  })
}

// The raw file that the model expects a finished run to leave, apart from its checkpoint.
fn eaten(night: Night, freed_blocks: [Bool]) -> List<u8> {
  var stored = night.raw_bytes()
  for block, is_freed in freed_blocks {
    if is_freed { stored[block * 4096..][..4096].fill(0) }
  }

  stored
}

test "a whole run matches the model" (seed: Int) {
  // The channels are repeated, so that the frames are large enough to leave holes.
  (narrow, recipe) = fixtures.random_case(seed)
  channels = narrow.recording.channels
  night = Night.of(narrow.recording.period, narrow.spectra.map(spectrum => {
    List.filled_by(360, channel => spectrum[channel % channels])
  }))

  windows = model.windows(narrow, recipe)
  bursts = windows.flat_map(window => window.bursts)
  needed = model.needed_frames(night.recording, recipe, night.recording.frames, bursts)
  freed = model.freed_blocks(night.recording, needed)
  with_raw(night, () => {
    expect run_command("reduce raw out {recipe}").exit_code == 0
    expect contents("raw")[12288..] == eaten(night, freed)[12288..]
    expect rows("bursts out") == bursts.map(frame => "{frame}")
    expect rows("map out") == model.map_rows(night.recording, freed)
    expect rows("averages out") == windows.flat_map(window => List.filled_by(360, channel => {
      average = window.averages[channel % channels]
      temperature = if average.samples > 0 { "{average.millikelvin}" } else { "" }
      "{window.frames.start},{window.frames.end},{channel},{average.samples},{temperature}"
    }))
  })
}

test "a simulated burst is kept with its margin, and the rest of the night is freed" {
  with_raw(three_frames(), () => {
    expect run_command("simulate flash.raw --frames 3100 --channels 4 --period 300 --seed 9")
      == CommandResult {}
    expect run_command("reduce flash.raw flash.red --neighbors 4 --burst 75 --margin 7")
      == CommandResult {
        stdout: """
          frames: 3,100, with a burst in 3
          raw bytes kept: 25,136 of 74,288
          reduced bytes: 2,342

          """,
      }

    expect rows("bursts flash.red") == ["2500", "2501", "2502"]
    expect run_command("pulses flash.red")
      == refusal("the reduced file was made without --sweep, so it wasn't searched for pulses")
    expect run_command("frames flash.raw 2866 2868") == CommandResult {
      ..refusal("frame 2867 is not measurements: it was freed or is damaged"),
      stdout: """
        frame,kind,channel,power
        2866,sky,0,6856
        2866,sky,1,7112
        2866,sky,2,7099
        2866,sky,3,7109

        """,
    }
  })
}

test "a last window that has only a calibration has no average" {
  with_raw(three_frames(), () => {
    expect run_command("simulate tiny.raw --frames 4 --channels 2 --period 3") == CommandResult {}
    expect run_command("reduce tiny.raw tiny.red --window 3") == CommandResult {
      stdout: """
        frames: 4, with a burst in 0
        raw bytes kept: 12,352 of 12,352
        reduced bytes: 166

        """,
    }

    expect rows("averages tiny.red") == ["0,3,0,2,30598", "0,3,1,2,29450", "3,4,0,0,", "3,4,1,0,"]
  })
}

test "a search keeps a pulse that no one frame has enough of, and leaves the averages alone" {
  with_raw(fixtures.night_with_pulse(), () => {
    write_file("plain.raw", contents("raw"))
    expect run_command("reduce plain.raw plain {small_steps} --burst 45").exit_code == 0
    expect run_command("frames plain.raw 10 20").stderr.contains("was freed")

    expect run_command("reduce raw out {searching}").stdout
      .starts_with("frames: 34, with a burst in 0\npulses: 1\nraw bytes kept: ")
    for frames in ["9 20", "27 28"] { expect run_command("frames raw {frames}").exit_code == 0 }
    expect run_command("frames raw 3 4").stderr.contains("was freed")
    expect rows("averages out") == rows("averages plain")
  })
}

test "a search leaves just the model's holes, and its map says so" (seed: Int) {
  // Dead channels make the frames large enough to leave holes. It takes two spikes to make a hit.
  (narrow, options) = fixtures.random_search(seed)
  night = Night.of(narrow.recording.period, narrow.spectra.map(spectrum => {
    List.filled_by(200, channel => if channel % 40 == 0 {
      spectrum.get(channel / 40) else 0
    } else {
      0
    })
  }))

  recipe = Recipe { ..options, burst: 1 }
  var kept = model.windows(night, recipe).flat_map(window => window.bursts)
  for pulse in model.pulses(night, recipe) {
    for frame in pulse.frames.start..pulse.frames.end { kept.push(frame) }
  }

  needed = model.needed_frames(night.recording, recipe, night.recording.frames, kept)
  freed = model.freed_blocks(night.recording, needed)
  with_raw(night, () => {
    expect run_command("reduce raw out {recipe}").exit_code == 0
    expect contents("raw")[12288..] == eaten(night, freed)[12288..]
    expect rows("map out") == model.map_rows(night.recording, freed)
  })
}

test "a simulated pulse is found and kept" {
  set_time_limit(120s)
  band = "--first-mhz 856 --last-mhz 1712"
  with_raw(three_frames(), () => {
    expect run_command("simulate far.raw --frames 4000 --channels 64 --sweep 300 {band}")
      == CommandResult {}
    expect run_command("reduce far.raw far.red --sweep 400 {band}").stdout == """
      frames: 4,000, with a burst in 0
      pulses: 1
      raw bytes kept: 105,344 of 572,288
      reduced bytes: 25,940

      """
    expect rows("pulses far.red") == ["2496,2828,2501,299,64"]

    slip = run_command("reduce far.raw far.red")
    expect slip.exit_code == 1 and slip.stderr.contains("--sweep 400 {band}")
    expect rows("map far.red") == [
      "0,12288,,",
      "290816,294912,1990,2018",
      "344064,425984,2370,2954",
      "430080,434176,2985,3013",
      "569344,572288,3979,4000",
    ]
  })
}

test "a pulse in a falling band is cut off at the recording's end" {
  search = "--sweep 60 --first-mhz 1088 --last-mhz 544"
  with_raw(three_frames(), () => {
    expect run_command("simulate dawn.raw --frames 2550 --channels 32 {search}") == CommandResult {}
    expect run_command("reduce dawn.raw dawn.red --margin 0 {search}").stdout == """
      frames: 2,550, with a burst in 0
      pulses: 1
      raw bytes kept: 17,672 of 206,088
      reduced bytes: 8,774

      """
    expect rows("pulses dawn.red") == ["2500,2550,2501,59,29"]
  })
}
