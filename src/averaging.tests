import ./fixtures { Night }
import ./model

// Averages some frames, given nothing but their sources.
fn average_part(night: Night, recipe: Recipe, frames: Span) -> List<Window> {
  Sources { nearby, first_calibration: first, last_calibration: last } =
    sources(night.recording, recipe, frames)
  average(night.recording, recipe, frames, Inputs {
    nearby: night.spectra_of(nearby),
    first_calibration: night.spectra_of(Span { start: first, end: first + 1 }),
    last_calibration: night.spectra_of(Span { start: last, end: last + 1 }),
  })
}

fn average_all(night: Night, recipe: Recipe = Recipe {}) -> List<Window> {
  average_part(night, recipe, Span { start: recipe.skip, end: night.recording.frames })
}

fn one_channel(period: Int, samples: [u16]) -> (u32, u16) {
  night = Night.of(period, samples.map(sample => List.filled(1, sample)))
  found = average_all(night)[0].averages[0]
  (found.millikelvin, found.samples)
}

// The calibrator is at 1000 mK.
test one_channel {
  9, [100, 200, 200, 900, 200, 200] => (2000, 4)  // A spike is rejected.
  9, [100, 200, 200, 300, 200, 200] => (2200, 5)  // A sample exactly at the threshold isn't.
  9, [100, 200, 200, 301, 200, 200] => (2000, 4)
  4, [100, 220, 240, 260, 140]      => (2000, 3)  // A drifting gain cancels out.
  2, [100, 220, 120, 240]           => (2000, 2)  // The last calibration holds to the end.
  9, [100, 900]                     => (9000, 1)  // There's no neighbor to compare with.
  3, [100, 200, 200, 0]             => (0, 0)     // The channel is dead.
  2, [100]                          => (0, 0)
}

test "a spike in one channel is interference, and in many it's a burst" {
  var spectra = List.filled(10, List.filled(8, u16(100)))
  spectra[3][5] = 900
  spectra[6][..2].fill(900)
  expect average_all(Night.of(20, spectra))[0].bursts == [6]
}

test "the largest average fits" {
  var night = Night.of(65535, List.filled(65535, List.filled(1, u16(65535))))
  night.spectra[0][0] = 1
  night.recording.calibrator = 65535
  expect average_all(night, Recipe { window: 65535, neighbors: 1 })[0].averages
    == [Average { millikelvin: 65535 * 65535, samples: 65534 }]
}

test "the averages match the model, wherever the work is divided" (seed: Int) {
  (night, recipe) = fixtures.random_case(seed)
  expected = model.windows(night, recipe)
  expect average_all(night, recipe) == expected
  for window in expected {
    expect average_part(night, recipe, window.frames) == [window]
  }
}
