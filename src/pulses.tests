import ./fixtures
import ./model

test "the pulses match the model" (seed: Int) {
  (night, recipe) = fixtures.random_search(seed)
  arrivals = model.windows(night, recipe).flat_map(window => copy window.found_arrivals())
  found = of(night.recording, arrivals).map(pulse => {
    Arrival { frame, sweep, score, .. } = pulse.best
    model.Pulse { frames: pulse.frames, best: model.Hit { frame, sweep, score } }
  })

  expect found == model.pulses(night, recipe)
}
