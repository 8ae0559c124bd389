// These tests run the real main on a simulated machine.
import server/scenarios { CommandResult, read_file_bytes, run_command, write_file }
import ./fixtures { Night }

with scenarios

fn with_raw(night: Night, scene: fn()) {
  scenarios.run(main, autostart: false, files: [("raw", night.raw_bytes())], scene)
}

fn refusal(message: Str) -> CommandResult {
  CommandResult { exit_code: 1, stderr: "nibble: {message}\n" }
}

fn three_frames() -> Night { Night.of(2, [[10, 20], [0, 0], [11, 21]]) }

test "frames prints measurements, even if they are all zeros" {
  with_raw(three_frames(), () => {
    expect run_command("frames raw 1 3").stdout == """
      frame,kind,channel,power
      1,sky,0,0
      1,sky,1,0
      2,calibration,0,11
      2,calibration,1,21

      """
    expect run_command("frames raw 1 4") == refusal("expected START < END <= 3")
    expect run_command("frames raw 1").exit_code == 2
  })
}

test "frames refuses a hole" {
  night = three_frames()
  with_raw(night, () => {
    var punched = night.raw_bytes()
    punched[night.recording.offset_of(1)..].fill(0)
    write_file("raw", punched)
    expect run_command("frames raw 1 2") == CommandResult {
      ..refusal("frame 1 is not measurements: it was freed or is damaged"),
      stdout: "frame,kind,channel,power\n",
    }
  })
}

test "a file that isn't a whole recording is refused" {
  night = three_frames()
  with_raw(night, () => {
    write_file("short", night.raw_bytes()[..12335])
    expect run_command("frames short 0 1")
      == refusal("the raw file has 12335 bytes, but its header calls for 12336")

    write_file("notes", "These are last night's notes, and not its samples.")
    expect run_command("frames notes 0 1") == refusal("the raw file has no valid header")
    expect run_command("frames gone 0 1") == refusal(`"gone": no such file or folder`)
  })
}

test "simulate writes a recording, but never over another file" {
  night = three_frames()
  with_raw(night, () => {
    expect run_command("simulate new --frames 4 --channels 2 --period 3") == CommandResult {}
    expect run_command("frames new 3 4").stdout
      == "frame,kind,channel,power\n3,calibration,0,4600\n3,calibration,1,4646\n"

    expect run_command("simulate raw --frames 4") == refusal(`"raw": it already exists`)
    expect read_file_bytes("raw") == night.raw_bytes()
  })
}

// Channel 0 has a spike in frame 3, and channel 1 is dead.
fn six_frames() -> Night {
  Night.of(9, [[100, 0], [200, 5], [210, 5], [900, 5], [220, 5], [200, 5]])
}

test "reduce writes averages and bursts" {
  with_raw(six_frames(), () => {
    expect run_command("reduce raw out --window 4").exit_code == 0
    expect run_command("bursts out") == CommandResult { stdout: "frame\n3\n" }
    expect run_command("averages out").stdout == """
      start_frame,end_frame,channel,samples,millikelvin
      0,4,0,2,2050
      0,4,1,0,
      4,6,0,2,2100
      4,6,1,0,

      """
  })
}

test "a reduced file that is unfinished or damaged is reported" {
  with_raw(six_frames(), () => {
    expect run_command("reduce raw out").exit_code == 0
    var stored = read_file_bytes("out") else panic("it was just written")

    write_file("out", stored[..stored.size - 12])
    expect run_command("bursts out").stderr.contains("is unfinished")

    stored[70] ^= 1
    write_file("out", stored)
    expect run_command("bursts out").stderr.contains("damaged at byte 54")
    expect run_command("bursts raw") == refusal("the reduced file has no valid header")
  })
}
