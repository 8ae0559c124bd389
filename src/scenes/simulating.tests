// The recordings that `simulate` makes up, and how it names them.
import sim
import server/scenarios { CommandResult, main_host, read_file_bytes, run_command, write_file }
import ../fixtures { FakeMedium, FakeSparse }
import ../medium { Medium }
import ../sparse { Sparse }
import ./helpers { contents, last_column, refusal, three_frames, with_raw }

with scenarios, Sparse = FakeSparse {}, Medium = FakeMedium {}

test "simulate writes a recording, but never over another file" {
  night = three_frames()
  with_raw(night, () => {
    expect run_command("simulate new --frames 4 --channels 2 --period 3") == CommandResult {}
    expect run_command("frames new 3 4").stdout
      == "frame,kind,channel,power\n3,calibration,0,4600\n3,calibration,1,4646\n"

    expect run_command("simulate raw --frames 4") == refusal(`"raw": it already exists`)
    expect read_file_bytes("raw") == night.raw_bytes()
    expect run_command("simulate gone/") == refusal(`"gone/": the path or the operation is invalid`)
  })
}

test "a simulated sweep delays each burst, and changes nothing else" {
  with_raw(three_frames(), () => {
    night = "--frames 2540 --channels 3 --period 2508"
    expect run_command("simulate flat {night}").exit_code == 0
    expect run_command("simulate swept {night} --sweep 27 --first-mhz 2 --last-mhz 1").exit_code
      == 0

    (flat, swept) = (last_column("frames flat 0 2540"), last_column("frames swept 0 2540"))
    samples = List.filled_by(2540 * 3, index => (index / 3, index % 3))
    expect samples.filter(
      ((frame, channel)) => swept[3 * frame + channel] > flat[3 * frame + channel]
    ) == [(2507, 1), (2509, 1), (2527, 2), (2528, 2), (2529, 2)]
    expect samples.filter(
      ((frame, channel)) => swept[3 * frame + channel] < flat[3 * frame + channel]
    ) == [(2500, 1), (2500, 2), (2501, 1), (2501, 2), (2502, 1), (2502, 2)]
  })
}

fn names_here() -> List<Text> { main_host().edit_disk(disk => disk.files.keys().sorted()) }

test "whenever a file takes the name, simulate leaves it, and nothing of its own" {
  night = three_frames()
  with_raw(night, () => {
    operation = each(1..=40)
    (ending, was_free) = sim.pause_at_file_operation(
      operation,
      1m,
      () => run_command("simulate new --frames 4"),
      _ => {
        // Once the simulation has the name, it's the other program that would replace a file.
        is_free = read_file_bytes("new")?.size != 12288 + 4 * 2060
        if is_free { write_file("new", night.raw_bytes()) }
        is_free
      },
    )

    expect operation < 40 or was_free is none
    expect names_here() == ["new", "raw"]
    if was_free == true {
      expect contents("new") == night.raw_bytes()
      expect ending == refusal(`"new": it already exists`)
    } else {
      expect ending == CommandResult {} and run_command("frames new 0 4").exit_code == 0
    }
  })
}

test "whatever fails, a simulated night is whole or isn't there" {
  with_raw(three_frames(), () => scenarios.check_all_or_nothing("simulate new --frames 4"))
}
