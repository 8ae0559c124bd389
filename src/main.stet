// The command line.
import cli
import io
import ./recipe { Recipe }
import ./recording { ChannelCount, FrameCount, Period, Recording }
import ./reducer
import ./reports
import ./simulator
import ./span { Span }

// Averages a telescope's recording, and frees the raw file's space as it goes.
type Command =
  | reduce(raw: cli.File, reduced: cli.File, Recipe)  // average RAW into REDUCED
  | averages(reduced: cli.File)  // print the averages
  | bursts(reduced: cli.File)  // print the frames that have bursts
  | frames(raw: cli.File, start: u32, end: u32)  // print the raw frames from START to before END
  | simulate(raw: cli.File, Simulation)  // make up a recording

data Simulation {
  frames: FrameCount = 10_000,
  channels: ChannelCount = 1024,
  period: Period = 500,  // frames from one calibration to the next
  seed: u64 = 1,
}

Command is cli.Cli
Simulation is cli.Cli

fn Simulation.recording(self) -> Recording {
  Recording {
    id: @seed,
    frames: @frames,
    channels: @channels,
    period: @period,
    calibrator: simulator.calibrator_millikelvin,
  }
}

fn run(command: Command) {
  match command {
    :reduce(raw, reduced, recipe) => reducer.reduce(raw.path(), reduced.path(), recipe)
    :averages(reduced) => reports.print_averages(reduced.path())
    :bursts(reduced) => reports.print_bursts(reduced.path())
    :frames(raw, start, end) => reports.print_frames(raw.path(), Span { start, end })
    :simulate(raw, simulation) => simulator.save(raw.path(), simulation.recording())
  }
}

fn main() -> u8 {
  command = cli.read<Command>("nibble") catch e { return cli.report(e) }
  run(command) catch e { return io.report(1, "nibble: {e}") }
  0
}
