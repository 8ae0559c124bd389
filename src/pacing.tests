import ./averaging { Window }
import ./recipe { Recipe }
import ./recording { Recording }
import ./span { Span }

// A window is 64 frames of 4,096 bytes, and its record takes up to 12,528.
fn step_after(previous: Int, free_space: Int?, room: Int) -> Int {
  recording = Recording { id: 1, frames: 1_000_000, channels: 2042, period: 2, calibrator: 1 }
  var progress = Progress.new(recording, Recipe {})
  progress.add(Window { frames: Span { start: 0, end: 64_000 }, averages: [], bursts: [] })
  step_size(previous, progress, free_space, room)
}

test step_after {
  0, none, 0              => 1
  4, none, 0              => 8
  100, 1_000_000_000, 0   => 128
  100, 100_000, 0         => 3
  100, 100_000, 1_000_000 => 3  // Another program has taken what the run freed.
  100, 0, 0               => 1
  100, 0, 100_000         => 3
}
