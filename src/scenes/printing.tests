// What the printing commands make of whole, unfinished and damaged files.
import server/scenarios { CommandResult, run_command, write_file }
import ../averaging { Window }
import ../fixtures {
  FakeMedium, FakeSparse, done_size, plain_header_size, searched_header_size, skip_size,
  survivor_size,
}
import ../medium { Medium }
import ../model
import ../records { Record }
import ../search { Arrival }
import ../span { Span }
import ../sparse { Sparse }
import ../survivors { Survivor }
import ./helpers {
  contents, record_ends, refusal, rows, searching, six_frames, small_steps, three_frames,
  window_records_end, with_raw,
}

with scenarios, Sparse = FakeSparse {}, Medium = FakeMedium {}

test "frames prints measurements, even if they are all zeros" {
  with_raw(three_frames(), () => {
    expect run_command("frames raw 1 3").stdout == """
      frame,kind,channel,power
      1,sky,0,0
      1,sky,1,0
      2,calibration,0,11
      2,calibration,1,21

      """
    expect run_command("frames raw 1 4") == refusal("expected START < END <= 3")
    expect run_command("frames raw 1").exit_code == 2
  })
}

test "frames refuses a hole" {
  night = three_frames()
  with_raw(night, () => {
    var punched = night.raw_bytes()
    punched[night.recording.offset_of(1)..].fill(0)
    write_file("raw", punched)
    expect run_command("frames raw 1 2") == CommandResult {
      ..refusal("frame 1 is not measurements: it was freed or is damaged"),
      stdout: "frame,kind,channel,power\n",
    }
  })
}

test "a file that isn't a whole recording is refused" {
  night = three_frames()
  with_raw(night, () => {
    write_file("short", night.raw_bytes()[..12335])
    expect run_command("frames short 0 1")
      == refusal("the raw file has 12335 bytes, but its header calls for 12336")

    write_file("notes", "These are last night's notes, and not its samples.")
    expect run_command("frames notes 0 1") == refusal("the raw file has no valid header")
    expect run_command("frames gone 0 1") == refusal(`"gone": no such file or folder`)
  })
}

test "a reduced file that is unfinished or damaged is reported" {
  with_raw(six_frames(), () => {
    expect run_command("reduce raw out").exit_code == 0
    var stored = contents("out")

    write_file("out", stored[..stored.size - done_size])
    expect run_command("bursts out").stderr.contains("is unfinished")

    write_file("out", stored[..plain_header_size + each(1, 16)])
    expect run_command("bursts out").stderr.contains("damaged at byte {plain_header_size}")

    stored[plain_header_size + 16] ^= 1
    write_file("out", stored)
    expect run_command("bursts out").stderr.contains("damaged at byte {plain_header_size}")
    expect run_command("bursts raw") == refusal("the reduced file has no valid header")
  })
}

test "a reduced file that has lost a whole window is reported" {
  with_raw(six_frames(), () => {
    expect run_command("reduce raw out --window 4").exit_code == 0
    stored = contents("out")
    write_file(
      "out",
      stored[..plain_header_size] + stored[record_ends(stored, plain_header_size)[0]..],
    )
    expect run_command("bursts out") == CommandResult {
      ..refusal("the reduced file is cut short or damaged at byte {plain_header_size}"),
      stdout: "frame\n",
    }
  })
}

test "printing only succeeds if each window is there once, in order" {
  with_raw(six_frames(), () => {
    expect run_command("reduce raw out --window 2").exit_code == 0
    stored = contents("out")
    bounds = [plain_header_size] + record_ends(stored, plain_header_size)[..3]

    order = List.filled_by(each(0..=4), _ => each(0..3))
    windows = order.flat_map(index => copy stored[bounds[index]..bounds[index + 1]])
    write_file("out", concat([stored[..bounds[0]], windows, stored[bounds[3]..]]))
    expect run_command("averages out").exit_code == if order == [0, 1, 2] { 0 } else { 1 }
  })
}

test "a map with a stretch missing isn't printed as whole" {
  with_raw(fixtures.night_with_burst(), () => {
    expect run_command("reduce raw out {small_steps}").exit_code == 0
    second = window_records_end + survivor_size
    write_file("out", contents("out")[..second] + contents("out")[second + survivor_size..])
    expect run_command("map out") == CommandResult {
      ..refusal("the reduced file is cut short or damaged at byte {second}"),
      stdout: "start_byte,end_byte,start_frame,end_frame\n0,12288,,\n",
    }
  })
}

fn kept(bytes: (Int, Int), frames: (Int, Int)) -> Record {
  :survivor(Survivor {
    bytes: Span { start: bytes.0, end: bytes.1 },
    frames: Span { start: frames.0, end: frames.1 },
  })
}

test "printing only succeeds with exactly the right map, and stops at the first wrong row" {
  set_time_limit(120s)

  // The first four are right, in this order.
  choices = [
    kept((0, 12288), (0, 0)),
    kept((28672, 53248), (9, 20)),
    kept((57344, 58564), (0, 0)),
    Record.done,
    kept((28672, 53249), (9, 20)),
    kept((28672, 53248), (9, 19)),
  ]

  with_raw(fixtures.night_with_burst(), () => {
    expect run_command("reduce raw out {small_steps}").exit_code == 0
    whole = rows("map out")

    right = List.filled_by(each(0..=4), index => index)
    order = right + List.filled_by(each(0..=2), _ => each(0..choices.size))
    map = order.flat_map(index => choices[index].encode())
    write_file("out", contents("out")[..window_records_end] + map)

    right_rows = [0, 1, 2].count(row => order.first_items(row + 1) == [0, 1, 2][..row + 1])
    expect run_command("map out").stdout.lines()[1..].map(line => "{line}") == whole[..right_rows]
    for command in ["map", "averages", "bursts"] {
      expect run_command("{command} out").exit_code == if order == [0, 1, 2, 3] { 0 } else { 1 }
    }
  })
}

test "a map that other options or other bursts gave is refused" {
  with_raw(fixtures.night_with_burst(), () => {
    var other = fixtures.night_with_burst()
    (burst, margin) = each((4, 1), (13, 6))
    other.spectra.swap(13, burst)
    write_file("other.raw", other.raw_bytes())
    expect run_command(
      "reduce other.raw other --window 3 --neighbors 2 --margin {margin}"
    ).exit_code == 0
    expect run_command("reduce raw out {small_steps}").exit_code == 0

    write_file(
      "out",
      contents("out")[..window_records_end] + contents("other")[window_records_end..],
    )
    expect run_command(each("map", "averages", "bursts") + " out").stderr
      .contains("damaged at byte")
  })
}

const pulses_heading = "start_frame,end_frame,frame,sweep,score\n"

test "a file that wasn't searched doesn't pass for an empty sky" {
  with_raw(three_frames(), () => {
    write_file("searched.raw", contents("raw"))
    expect run_command("reduce searched.raw searched {searching}").stdout.contains("\npulses: 0\n")
    expect run_command("pulses searched") == CommandResult { stdout: pulses_heading }

    expect run_command("reduce raw out").exit_code == 0
    expect run_command("pulses out")
      == refusal("the reduced file was made without --sweep, so it wasn't searched for pulses")
  })
}

test "a whole search matches the model, and any part of its file prints just the whole pulses" (
  seed: Int,
) {
  (night, recipe) = fixtures.random_search(seed)
  expected = model.pulses(night, recipe)
  hits = model.hits(night, recipe)
  lines = expected.map(pulse => {
    model.Pulse { frames, best } = pulse
    "{frames.start},{frames.end},{best.frame},{best.sweep},{best.score}\n"
  })

  with_raw(night, () => {
    expect run_command("reduce raw out {recipe}").stdout.contains("\npulses: {expected.size}\n")
    expect run_command("pulses out") == CommandResult { stdout: pulses_heading + lines.join("") }

    stored = contents("out")
    header_size = searched_header_size + if recipe.skip > 0 { skip_size } else { 0 }
    ends = [header_size] + record_ends(stored, header_size)
    for records, end in ends.filter(end => end < stored.size) {
      // A pulse is whole once a later frame is known to have no hit.
      searched = recipe.skip + records * recipe.window
      whole = expected.count(pulse => {
        searched >= night.recording.frames
          or any frame in pulse.frames.start..searched { not hits.any(hit => hit.frame == frame) }
      })

      write_file("cut", stored[..end + 9 * (records % 2)])
      printed = run_command("pulses cut")
      expect printed.exit_code == 1 and printed.stdout == pulses_heading + lines[..whole].join("")
    }
  })
}

// Reduces `night_with_pulse`, and gives the window of frames 9 to 11 other arrivals. Returns where
// its record starts.
fn forge_arrivals(arrivals: List<Arrival>) -> Int {
  expect run_command("reduce raw out {searching}").exit_code == 0
  stored = contents("out")
  ends = record_ends(stored, searched_header_size)
  (start, end) = (ends[2], ends[3])
  some(:window(window)) = Record.decode(stored[start..end], 700, true) else panic("it's a window")
  forged = Record.window(Window { ..window, arrivals })
  write_file("out", concat([stored[..start], forged.encode(), stored[end..]]))
  start
}

test "arrivals that the search couldn't have found are damage" {
  fair = Arrival { frame: 10, sweep: 2, score: 315, longest_sweep: 6 }
  arrivals: List<Arrival> = each(
    [fair, fair],
    [fair, Arrival { ..fair, frame: 9 }],
    [Arrival { ..fair, frame: 8 }],
    [Arrival { ..fair, frame: 12 }],
    [Arrival { ..fair, sweep: 0 }],
    [Arrival { ..fair, longest_sweep: 1 }],
    [Arrival { ..fair, longest_sweep: 7 }],
    [Arrival { ..fair, score: 314 }],
    [Arrival { ..fair, score: 701 }],
  )

  with_raw(fixtures.night_with_pulse(), () => {
    offset = forge_arrivals(arrivals)
    expect run_command("pulses out") == CommandResult {
      ..refusal("the reduced file is cut short or damaged at byte {offset}"),
      stdout: pulses_heading,
    }
  })
}

test "a map that other pulses gave is refused" {
  with_raw(fixtures.night_with_pulse(), () => {
    offset = forge_arrivals([Arrival { frame: 9, sweep: 2, score: 315, longest_sweep: 6 }])
    printed = run_command(each("map", "averages", "bursts", "pulses") + " out")
    expect printed.stderr.contains("damaged at byte") and not printed.stderr.contains(" {offset}\n")
  })
}
