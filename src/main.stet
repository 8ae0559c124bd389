// The command line.
import cli
import io
import ./recipe { Recipe }
import ./recording { ChannelCount, FrameCount, Period, Recording }
import ./reducer { Summary }
import ./reports
import ./search { Megahertz, Search, Sweep }
import ./simulator
import ./span { Span }
import ./sparse { Sparse }

// The other commands only read.
claim never uses files except [files.read, reducer.reduce, simulator.save]
claim never uses Sparse except [reducer.reduce]

// Averages a telescope's recording, and frees the raw file's space as it goes.
type Command =
  // average RAW into REDUCED, destroying most of RAW
  | reduce(raw: cli.File, reduced: cli.File, Recipe, Dispersion, Consent)
  | averages(reduced: cli.File)  // print the averages
  | bursts(reduced: cli.File)  // print the frames that have bursts
  | pulses(reduced: cli.File)  // print the pulses that a search found
  | map(reduced: cli.File)  // print what survives of the raw file
  | frames(raw: cli.File, start: u32, end: u32)  // print the raw frames from START to before END
  | simulate(raw: cli.File, Simulation, Dispersion)  // make up a recording

data Consent {
  start_over: Bool,  // replace a reduction that has freed nothing, voiding its map
}

data Dispersion {
  sweep: Sweep?,          // pulses take up to N frames to cross the band
  first_mhz: Megahertz?,  // the first channel's frequency
  last_mhz: Megahertz?,   // the last channel's frequency
}
  where (sweep is none) == (first_mhz is none) and (sweep is none) == (last_mhz is none),
    "--sweep, --first-mhz and --last-mhz go together",
    first_mhz is none or first_mhz != last_mhz, "--first-mhz and --last-mhz have to differ"

data Simulation {
  frames: FrameCount = 10_000,
  channels: ChannelCount = 1024,
  period: Period = 500,  // frames from one calibration to the next
  seed: u64 = 1,
}

Command is cli.Cli
Consent is cli.Cli
Dispersion is cli.Cli
Simulation is cli.Cli

fn Dispersion.search(self) -> Search? {
  Search { sweep: try @sweep, first_mhz: try @first_mhz, last_mhz: try @last_mhz }
}

fn Simulation.recording(self) -> Recording {
  Recording {
    id: @seed,
    frames: @frames,
    channels: @channels,
    period: @period,
    calibrator: simulator.calibrator_millikelvin,
  }
}

fn print_summary(summary: Summary) {
  Summary { frames, bursts, pulses, raw_bytes, kept_bytes, reduced_bytes } = summary
  Console.print("frames: {frames.with_commas()}, with a burst in {bursts.with_commas()}")
  if pulses is some(count) { Console.print("pulses: {count.with_commas()}") }
  Console.print("raw bytes kept: {kept_bytes.with_commas()} of {raw_bytes.with_commas()}")
  Console.print("reduced bytes: {reduced_bytes.with_commas()}")
}

fn run(command: Command) {
  claim before reducer.reduce(_, _, _, may_start_over) {
    command is :reduce(_, _, _, _, consent) and may_start_over == consent.start_over
  }

  claim before simulator.save(_, _, _) { command is :simulate(_, _, _) }

  match command {
    :reduce(raw, reduced, options, dispersion, consent) => {
      recipe = Recipe { ..options, search: dispersion.search() }
      print_summary(reducer.reduce(raw.path(), reduced.path(), recipe, consent.start_over))
    }
    :averages(reduced) => reports.print_averages(reduced.path())
    :bursts(reduced) => reports.print_bursts(reduced.path())
    :pulses(reduced) => reports.print_pulses(reduced.path())
    :map(reduced) => reports.print_map(reduced.path())
    :frames(raw, start, end) => reports.print_frames(raw.path(), Span { start, end })
    :simulate(raw, simulation, dispersion) =>
      simulator.save(raw.path(), simulation.recording(), dispersion.search())
  }
}

fn main() -> u8 {
  command = cli.read<Command>("nibble") catch e { return cli.report(e) }
  run(command) catch e { return io.report(1, "nibble: {e}") }
  0
}
