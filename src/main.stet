// The command line.
import cli
import io
import ./reports
import ./span { Span }

// Averages a telescope's recording, and frees the raw file's space as it goes.
type Command =
  | frames(raw: cli.File, start: u32, end: u32)  // print the raw frames from START to before END

Command is cli.Cli

fn run(command: Command) {
  match command {
    :frames(raw, start, end) => reports.print_frames(raw.path(), Span { start, end })
  }
}

fn main() -> u8 {
  command = cli.read<Command>("nibble") catch e { return cli.report(e) }
  run(command) catch e { return io.report(1, "nibble: {e}") }
  0
}
