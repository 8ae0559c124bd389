// What the tests in this folder share. They run the real main on a simulated machine, where the
// recording is called raw and its reduced file is usually called out.
import sim
import server/scenarios { CommandResult, read_file_bytes, run_command, write_file }
import ../fixtures { FakeMedium, FakeSparse, Night, plain_header_size }
import ../main
import ../medium { Medium }
import ../records
import ../span { Span }
import ../sparse { Sparse }

with scenarios, Sparse = FakeSparse {}, Medium = FakeMedium {}

pub const small_steps = "--window 3 --neighbors 2 --margin 1"

pub const searching = "{small_steps} --burst 45 --sweep 6 --first-mhz 1001 --last-mhz 1000"

pub const skipping = "--window 3 --neighbors 4 --margin 1 --skip 18"

// With `small_steps`, this is the size of a window of `night_with_burst` that has no burst.
pub const window_size = 6020

// Its eight windows end here. One of them has the 4 bytes of a burst.
pub const window_records_end = plain_header_size + 8 * window_size + 4

pub fn three_frames() -> Night { Night.of(2, [[10, 20], [0, 0], [11, 21]]) }

// Channel 0 has a spike in frame 3, and channel 1 is dead.
pub fn six_frames() -> Night {
  Night.of(9, [[100, 0], [200, 5], [210, 5], [900, 5], [220, 5], [200, 5]])
}

pub fn next_night() -> Night {
  var night = Night.of(9, List.filled(23, List.filled(1000, u16(500))))
  night.recording.id += 1
  night
}

// With `skipping`, no window is computed from frames 2, 14 and 15. The last two are read all the
// same: frame 18 is a calibration, which has no neighbors, and so is frame 15, which isn't one.
pub fn night_with_damaged_start() -> List<u8> {
  night = Night.of(3, fixtures.night_with_pulse().spectra)
  var stored = night.raw_bytes()
  for frame in [2, 14, 15] { stored[night.recording.offset_of(frame) + 100] ^= 1 }
  stored
}

pub fn with_raw(night: Night, scene: fn()) { with_raw_bytes(night.raw_bytes(), scene) }

pub fn with_raw_bytes(stored: List<u8>, scene: fn()) {
  scenarios.run(main.main, autostart: false, files: [("raw", stored)], scene)
}

pub fn contents(path: Str) -> List<u8> { read_file_bytes(path) else panic("the file should exist") }

pub fn both_files() -> (List<u8>, List<u8>) { (contents("raw"), contents("out")) }

pub fn flip_bit(path: Str, offset: Int) {
  var stored = contents(path)
  stored[offset] ^= 1
  write_file(path, stored)
}

// Makes these blocks of raw look as if the recorder had reserved them and never written them.
pub fn leave_unwritten(first_block: Int, blocks: Int) {
  Sparse.reserved = Span { start: 4096 * first_block, end: 4096 * (first_block + blocks) }
  var stored = contents("raw")
  stored[4096 * first_block..][..4096 * blocks].fill(0)
  write_file("raw", stored)
}

// Where each record of a reduced file ends.
pub fn record_ends(stored: [u8], header_size: Int) -> List<Int> {
  var ends = List<Int>(), offset = header_size
  while offset < stored.size {
    offset += 12 + Int(stored.load_le32(offset + 4))
    ends.push(offset)
  }

  ends
}

pub fn stored_windows(path: Str) -> List<List<u8>> {
  stored = contents(path)
  format = records.Format.of(stored) else panic("it's a reduced file")
  var windows = List<List<u8>>(), start: Int = format.header_size
  for end in record_ends(stored, start) {
    if stored[start..].starts_with("AVGS") { windows.push(stored[start..end]) }
    start = end
  }

  windows
}

pub fn refusal(message: Str) -> CommandResult {
  CommandResult { exit_code: 1, stderr: "nibble: {message}\n" }
}

pub fn rows(command: Str) -> List<Text> {
  printed = run_command(command)
  expect printed.exit_code == 0
  printed.stdout.lines()[1..].map(line => "{line}")
}

pub fn last_column(command: Str) -> List<Int> {
  rows(command).map(row => (row.cut_last(',').1 else "").to_int() else panic("it's a number"))
}

// Reduces a copy of raw with nothing in its way, as calm.raw into calm.out.
pub fn reduce_calmly(options: Str) -> CommandResult {
  write_file("calm.raw", contents("raw"))
  calm = run_command("reduce calm.raw calm.out {options}")
  expect calm.exit_code == 0
  calm
}

pub fn expect_calm_files() {
  expect contents("out") == contents("calm.out") and contents("raw") == contents("calm.raw")
}

// More file operations than any of the runs that are interrupted makes.
const operation_limit = 200

// Runs the command, and calls `interrupt` just before one of its file operations. The test is
// repeated for each of those. Returns none if the run ended first.
pub fn interrupt_anywhere<T>(command: Str, interrupt: concurrent fn(Int) -> T) -> T? {
  operation = each(1..=operation_limit)
  (_, answer) = sim.pause_at_file_operation(operation, 1m, () => run_command(command), interrupt)
  expect operation < operation_limit or answer is none
  answer
}

pub fn kill_anywhere(command: Str) { _ = interrupt_anywhere(command, run => sim.kill(run)) }
