import ./fixtures { Night }
import ./model

// Averages some frames, given nothing but their sources.
fn average_part(night: Night, recipe: Recipe, frames: Span) -> List<Window> {
  Sources { nearby, first_calibration: first, last_calibration: last } =
    sources(night.recording, recipe, frames)
  average(night.recording, recipe, frames, Inputs {
    nearby: night.spectra_of(nearby),
    first_calibration: night.spectra_of(Span { start: first, end: first + 1 }),
    last_calibration: night.spectra_of(Span { start: last, end: last + 1 }),
  })
}

fn average_all(night: Night, recipe: Recipe = Recipe {}) -> List<Window> {
  average_part(night, recipe, Span { start: recipe.skip, end: night.recording.frames })
}

fn one_channel(period: Int, samples: [u16]) -> (u32, u16) {
  night = Night.of(period, samples.map(sample => List.filled(1, sample)))
  found = average_all(night)[0].averages[0]
  (found.millikelvin, found.samples)
}

// The calibrator is at 1000 mK.
test one_channel {
  9, [100, 200, 200, 900, 200, 200] => (2000, 4)  // A spike is rejected.
  9, [100, 200, 200, 300, 200, 200] => (2200, 5)  // A sample exactly at the threshold isn't.
  9, [100, 200, 200, 301, 200, 200] => (2000, 4)
  4, [100, 220, 240, 260, 140]      => (2000, 3)  // A drifting gain cancels out.
  2, [100, 220, 120, 240]           => (2000, 2)  // The last calibration holds to the end.
  9, [100, 900]                     => (9000, 1)  // There's no neighbor to compare with.
  3, [100, 200, 200, 0]             => (0, 0)     // The channel is dead.
  2, [100]                          => (0, 0)
}

// The sky reads 6,000, halfway between two calibrations.
fn between(earlier: u16, later: u16) -> (u32, u16) { one_channel(2, [earlier, 6000, later]) }

test between {
  4000, 6000 => (1200, 1)  // One that's just 50% above the other is still interpolated.
  6000, 4000 => (1200, 1)
  4000, 6001 => (1500, 1)
  6001, 4000 => (1500, 1)
  1, 65535   => (6_000_000, 1)
  0, 4000    => (0, 0)
  4000, 0    => (0, 0)
}

test "the last calibration holds after it, however high it is" {
  expect one_channel(2, [4000, 6000, 16_000, 6000]) == (600, 2)
}

test "how strong a calibration's interference is makes no difference" (seed: Int, extra: u8) {
  (drawn, recipe) = fixtures.random_case(seed)
  Recording { frames, period, .. } = drawn.recording
  var weak = copy drawn, strong = copy drawn

  // Every other calibration is hit, apart from the last one, and the rest read at most 400.
  for frame in 0..frames by period {
    if frame / period % 2 == seed.floor_mod(2) and frame + period < frames {
      weak.spectra[frame].fill(601 + u16(extra))
      strong.spectra[frame].fill(65535)
    } else {
      weak.spectra[frame] = drawn.spectra[frame].map(sample => min(sample, 400))
      strong.spectra[frame] = weak.spectra[frame]
    }
  }

  expect average_all(weak, recipe) == average_all(strong, recipe)
}

test "a spike in one channel is interference, and in many it's a burst" {
  var spectra = List.filled(10, List.filled(8, u16(100)))
  spectra[3][5] = 900
  spectra[6][..2].fill(900)
  expect average_all(Night.of(20, spectra))[0].bursts == [6]
}

test "the largest average fits" {
  var night = Night.of(65535, List.filled(65535, List.filled(1, u16(65535))))
  night.spectra[0][0] = 1
  night.recording.calibrator = 65535
  expect average_all(night, Recipe { window: 65535, neighbors: 1 })[0].averages
    == [Average { millikelvin: 65535 * 65535, samples: 65534 }]
}

test "the averages match the model, wherever the work is divided" (seed: Int) {
  (night, recipe) = fixtures.random_case(seed)
  expected = model.windows(night, recipe)
  expect average_all(night, recipe) == expected
  for window in expected {
    expect average_part(night, recipe, window.frames) == [window]
  }
}
