import ./fixtures { Night }
import ./model

// Searches some windows, given nothing but their sources.
fn search_part(night: Night, recipe: Recipe, windows: [Window]) -> List<Window> {
  search = recipe.search else panic("each test has one")
  nearby = night.spectra_of(averaging.sources(night.recording, recipe, span_of(windows)).nearby)
  var searched = windows.map(window => Window { ..window, arrivals: none })
  Tracks.new(search, night.recording.channels)
    .add_arrivals(night.recording, recipe, edit searched, nearby)
  searched
}

fn arrivals(night: Night, recipe: Recipe) -> List<Arrival> {
  whole = Window {
    frames: Span { start: 0, end: night.recording.frames },
    averages: [],
    bursts: [],
  }

  search_part(night, recipe, [whole])[0].arrivals else panic("it has been searched")
}

// Two channels, of which the second is delayed by the whole sweep. Frames 0 and 10 are
// calibrations.
fn hits(spikes: [(Int, Int)]) -> List<(Int, u16, u16)> {
  var spectra = List.filled(20, List.filled(2, u16(100)))
  for (frame, channel) in spikes { spectra[frame][channel] = 900 }

  recipe = Recipe { burst: 100, search: Search { sweep: 4, first_mhz: 2, last_mhz: 1 } }
  arrivals(Night.of(10, spectra), recipe)
    .map(found => (found.frame, found.sweep, found.longest_sweep))
}

test hits {
  [(3, 0), (7, 1)]         => [(3, 4, 4)]
  [(3, 0), (8, 1)]         => []           // It sweeps for too long.
  [(3, 1), (5, 0)]         => []           // It sweeps the wrong way.
  [(3, 0), (5, 1), (6, 1)] => [(3, 2, 3)]  // A tie goes to the smaller sweep.
  [(8, 0), (10, 1)]        => []           // A calibration doesn't count,
  [(3, 0), (5, 0), (5, 1)] => []           // and nor does a burst.
  [(18, 0), (19, 1)]       => [(18, 1, 1)]
}

test "the arrivals match the model, wherever the work is divided" (seed: Int) {
  (night, recipe) = fixtures.random_search(seed)
  expected = model.windows(night, recipe)
  expect search_part(night, recipe, expected) == expected
  for window in expected { expect search_part(night, recipe, [window]) == [window] }
}

test "a pulse is found in full in any lane, across several groups of channels" {
  (channels, frame) = (each(128, 129, 300), each(1, 127, 128, 255))
  search = Search { sweep: 9, first_mhz: 100, last_mhz: 101 }
  var spectra = List.filled(270, List.filled(channels, u16(100)))
  for channel in 0..channels {
    spectra[frame + search.delay(channels, channel, 8)][channel] = 900
  }

  expect arrivals(Night.of(999, spectra), Recipe { neighbors: 2, burst: 100, search })
    == [Arrival { frame, sweep: 8, score: u16(channels), longest_sweep: 8 }]
}
