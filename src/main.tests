// The command line's own rules. The other tests of the whole program are in scenes/.
import server/scenarios { read_file_bytes, run_command }
import ./fixtures { FakeMedium, FakeSparse }
import ./medium { Medium }
import ./sparse { Sparse }
import ./scenes/helpers { contents, three_frames, with_raw }

with scenarios, Sparse = FakeSparse {}, Medium = FakeMedium {}

test "a search's options come all together, in range, and with two different frequencies" {
  options = each(
    "--sweep 9",
    "--first-mhz 1",
    "--last-mhz 2",
    "--first-mhz 1 --last-mhz 2",
    "--sweep 9 --first-mhz 1",
    "--sweep 9 --last-mhz 2",
    "--sweep 0 --first-mhz 1 --last-mhz 2",
    "--sweep 4097 --first-mhz 1 --last-mhz 2",
    "--sweep 9 --first-mhz 0 --last-mhz 2",
    "--sweep 9 --first-mhz 1 --last-mhz 65536",
    "--sweep 9 --first-mhz 1.5 --last-mhz 2",
    "--sweep 9 --first-mhz 2 --last-mhz 2",
  )

  with_raw(three_frames(), () => {
    expect run_command("simulate new {options}").exit_code == 2
    expect run_command("reduce raw new {options}").exit_code == 2
    expect read_file_bytes("new") is none and contents("raw") == three_frames().raw_bytes()
  })
}

test "a skip is a whole number of windows, and leaves a frame" {
  (options, exit_code) = each(
    ("--skip 1", 2),
    ("--skip 64 --window 3", 2),
    ("--skip -64", 2),
    ("--skip 1.5 --window 1", 2),
    ("--skip 4294967296", 2),
    ("--skip 4294967295 --window 1", 1),
    ("--skip 3 --window 3", 1),
    ("--skip 3 --window 3 --start-over", 1),
  )

  with_raw(three_frames(), () => {
    refused = run_command("reduce raw new {options}")
    expect refused.exit_code == exit_code and refused.stdout == ""
    expect refused.stderr.contains("--skip")
    expect read_file_bytes("new") is none and contents("raw") == three_frames().raw_bytes()
  })
}
