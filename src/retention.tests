import random
import ./averaging { Window }
import ./fixtures
import ./model
import ./recipe { Recipe }
import ./search { Arrival, Search }

// With these, a frame is exactly one block.
const block_channels = 2042

fn freed_frames(first_pending: Int, bursts: [Int]) -> List<(Int, Int)> {
  recording = Recording { id: 1, frames: 100, channels: block_channels, period: 20, calibrator: 1 }
  var progress = Progress.new(recording, Recipe { neighbors: 2, margin: 3 })
  progress.add(Window { frames: Span { start: 0, end: first_pending }, averages: [], bursts })
  holes(progress).map(hole => (hole.start / 4096 - 3, hole.end / 4096 - 3))
}

test freed_frames {
  3, []         => []
  10, []        => [(1, 7)]  // Frame 10 may be a burst, and frame 0 calibrates it.
  50, []        => [(0, 40), (41, 47)]
  100, []       => [(0, 100)]
  100, [50]     => [(0, 40), (41, 47), (54, 60), (61, 100)]
  100, [43, 57] => [(0, 40), (47, 54), (61, 100)]  // The margins end on calibrations.
  100, [1, 99]  => [(5, 20), (21, 80), (81, 96)]
}

// Each pulse is an arrival frame and a sweep.
fn freed_beside_pulses(
  first_pending: Int,
  bursts: [Int],
  pulses: [(Int, u16)],
) -> List<(Int, Int)> {
  recording = Recording { id: 1, frames: 100, channels: block_channels, period: 20, calibrator: 1 }
  search = Search { sweep: 50, first_mhz: 1, last_mhz: 2 }
  var progress = Progress.new(recording, Recipe { neighbors: 2, margin: 3, search })
  arrivals =
    pulses.map(((frame, sweep)) => Arrival { frame, sweep, score: 999, longest_sweep: sweep })
  progress.add(Window {
    frames: Span { start: 0, end: first_pending },
    averages: [],
    arrivals,
    bursts,
  })

  holes(progress).map(hole => (hole.start / 4096 - 3, hole.end / 4096 - 3))
}

test freed_beside_pulses {
  100, [], [(30, 20)]            => [(0, 20), (21, 27), (54, 60), (61, 100)]
  100, [35], [(30, 20), (33, 1)] => [(0, 20), (21, 27), (54, 60), (61, 100)]  // These are inside it.
  45, [], [(30, 20)]             => [(0, 20), (21, 27)]
  100, [], [(90, 50)]            => [(0, 80), (81, 87)]
}

test "after each window, exactly the blocks that nothing needs have been freed" (seed: Int) {
  (night, recipe) = fixtures.random_search(seed)
  recording = Recording { ..night.recording, channels: each(700, block_channels, 5000) }
  pulse_chance = each(0.0, 0.08)
  var rng = random.stream(seed, 1), progress = Progress.new(recording, recipe), first_gap: Size = 0
  var freed = List.filled(recording.file_size() / 4096, false), kept = List<Int>()
  for start in recipe.skip..recording.frames by recipe.window {
    frames = Span { start, end: min(start + recipe.window, recording.frames) }
    numbers = List.filled_by(frames.size(), index => start + index)
    bursts = numbers.filter(_ => rng.chance(0.06))
    arrivals = numbers.filter(_ => rng.chance(pulse_chance)).map(frame => {
      longest_sweep = u16(rng.between(1, recipe.longest_sweep()))
      Arrival { frame, sweep: 1, score: u16(recording.channels), longest_sweep }
    })

    progress.add(Window { frames, averages: [], arrivals, bursts })
    kept.extend(bursts)
    for arrival in arrivals {
      for frame in arrival.frame..=arrival.frame + arrival.longest_sweep {
        if frame < recording.frames { kept.push(frame) }
      }
    }

    for hole in holes(progress, first_gap) {
      expect hole.start % 4096 == 0 and hole.end % 4096 == 0
      freed[hole.start / 4096..hole.end / 4096].fill(true)
    }

    first_gap = first_open_gap(progress)
    needed = model.needed_frames(recording, recipe, progress.first_pending, kept)
    expect freed == model.freed_blocks(recording, needed)
  }
}
