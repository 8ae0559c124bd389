import ./recording { Recording }

// A window is 64 frames of 4,096 bytes, and its record takes up to 12,528.
fn step_after(previous: Int, free_space: Int?) -> Int {
  recording = Recording { id: 1, frames: 1_000_000, channels: 2042, period: 2, calibrator: 1 }
  next_step(previous, Header { recording, recipe: Recipe {} }, free_space)
}

test step_after {
  0, none            => 1
  4, none            => 8
  100, 1_000_000_000 => 128
  100, 100_000       => 3
  100, 0             => 1
}
