// What README.md says is computed, for the claims. It's all in terms of the raw file's bytes as
// they were recorded, and calls none of the code that it judges.
import ./averaging { Average, Window }
import ./recipe { Recipe }
import ./recording { Recording }
import ./search { Arrival, Search }
import ./span { Span }

pub spec fn frame_offset(recording: Recording, frame: Int) -> Int {
  12288 + frame * (12 + 2 * recording.channels)
}

pub spec fn power(recording: Recording, raw: [u8], frame: Int, channel: Int) -> u16 {
  opaque

  offset = frame_offset(recording, frame) + 8 + 2 * channel
  if 0 <= offset <= raw.size - 2 { u16(Int(raw[offset]) + 256 * Int(raw[offset + 1])) } else { 0 }
}

pub spec fn is_neighbor(recording: Recording, frame: Int, other: Int) -> Bool {
  other != frame and other % recording.period != 0
}

pub spec fn stands_out(recipe: Recipe, sample: Int, neighbor: Int) -> Bool {
  100 * sample > (100 + recipe.threshold) * neighbor
}

pub spec fn is_rejected(
  recording: Recording,
  recipe: Recipe,
  raw: [u8],
  frame: Int,
  channel: Int,
) -> Bool {
  opaque

  nearby = range_list(
    max(frame - recipe.neighbors, 0),
    min(frame + recipe.neighbors + 1, recording.frames),
  )
  neighbors = nearby.count(other => is_neighbor(recording, frame, other))
  quieter = nearby.count(
    other => is_neighbor(recording, frame, other)
      and stands_out(
        recipe,
        power(recording, raw, frame, channel),
        power(recording, raw, other, channel),
      )
  )
  neighbors > 0 and 2 * quieter >= neighbors
}

pub spec fn is_burst(recording: Recording, recipe: Recipe, raw: [u8], frame: Int) -> Bool {
  opaque

  rejected = range_list(0, recording.channels)
    .count(channel => is_rejected(recording, recipe, raw, frame, channel))
  frame % recording.period != 0 and 100 * rejected >= recipe.burst * recording.channels
}

// A sky sample's two calibrations. After the last one, that one holds.
spec fn calibrations(recording: Recording, raw: [u8], frame: Int, channel: Int) -> (u16, u16) {
  earlier = frame - frame % recording.period
  later = if earlier + recording.period < recording.frames {
    earlier + recording.period
  } else {
    earlier
  }

  (power(recording, raw, earlier, channel), power(recording, raw, later, channel))
}

// The gain this many frames after a calibration, times the period.
pub spec fn gain(period: Int, elapsed: Int, from: Int, to: Int) -> Int {
  // Interference can't raise a gain by more than half, and no gain is below both calibrations.
  claim if 0 <= elapsed <= period and from >= 0 and to >= 0 {
    2 * period * min(from, to) <= 2 * result <= 3 * period * min(from, to)
  }

  if 100 * max(from, to) > 150 * min(from, to) {
    period * min(from, to)
  } else {
    period * from + elapsed * (to - from)
  }
}

// The sums over one channel's accepted samples. The gains are multiplied by the calibration period,
// which makes them whole numbers.
pub spec data Sums { samples: Int, power: Int, gain: Int }

pub spec fn Sums.plus(self, other: Sums) -> Sums {
  Sums { samples: @samples + other.samples, power: @power + other.power, gain: @gain + other.gain }
}

// What one sample adds to its channel's sums.
pub spec fn share(
  recording: Recording,
  recipe: Recipe,
  raw: [u8],
  frame: Int,
  channel: Int,
) -> Sums {
  opaque

  (from, to) = calibrations(recording, raw, frame, channel)
  elapsed = frame % recording.period
  if elapsed == 0 or from == 0 or to == 0 or is_rejected(recording, recipe, raw, frame, channel) {
    return Sums { samples: 0, power: 0, gain: 0 }
  }

  Sums {
    samples: 1,
    power: power(recording, raw, frame, channel),
    gain: gain(recording.period, elapsed, from, to),
  }
}

pub spec fn sums(
  recording: Recording,
  recipe: Recipe,
  raw: [u8],
  start: Int,
  end: Int,
  channel: Int,
) -> Sums {
  frames = range_list(start, end)
  Sums {
    samples: frames.sum(frame => share(recording, recipe, raw, frame, channel).samples),
    power: frames.sum(frame => share(recording, recipe, raw, frame, channel).power),
    gain: frames.sum(frame => share(recording, recipe, raw, frame, channel).gain),
  }
}

// Whether it's the whole number that's nearest to the fraction, with ties to even.
pub spec fn is_nearest(rounded: Int, numerator: Int, denominator: Int) -> Bool {
  twice_the_error = 2 * (rounded * denominator - numerator)
  -denominator < twice_the_error < denominator
    or (rounded % 2 == 0
      and (twice_the_error == denominator or twice_the_error == -denominator)
      and denominator > 0)
}

pub spec fn is_average(recording: Recording, total: Sums, average: Average) -> Bool {
  opaque

  average.samples == total.samples
    and if total.samples == 0 {
      average.millikelvin == 0
    } else {
      is_nearest(
        average.millikelvin,
        recording.calibrator * recording.period * total.power,
        total.gain,
      )
    }
}

pub spec fn is_window(recording: Recording, recipe: Recipe, raw: [u8], window: Window) -> Bool {
  opaque

  Span { start, end } = window.frames
  window.bursts == range_list(start, end).filter(frame => is_burst(recording, recipe, raw, frame))
    and window.averages.size == recording.channels
    and every channel, average in window.averages {
      is_average(recording, sums(recording, recipe, raw, start, end, channel), average)
    }
}

// Whether an earlier frame is a neighbor or a calibration of a sky frame.
pub spec fn is_input_of(recording: Recording, recipe: Recipe, earlier: Int, sky: Int) -> Bool {
  sky % recording.period != 0
    and (earlier == sky - sky % recording.period
      or (is_neighbor(recording, sky, earlier) and sky - earlier <= recipe.neighbors))
}

// Whether any window is computed from the frame.
pub spec fn is_computed_from(recording: Recording, recipe: Recipe, frame: Int) -> Bool {
  opaque

  frame >= recipe.skip
    or any sky in recipe.skip..recording.frames { is_input_of(recording, recipe, frame, sky) }
}

// The whole number that's nearest to the fraction, with ties to even.
pub spec fn nearest(numerator: Int, denominator: Int) -> Int {
  claim if numerator >= 0 and denominator > 0 { is_nearest(result, numerator, denominator) }

  if denominator <= 0 { return 0 }

  below = numerator / denominator
  if is_nearest(below, numerator, denominator) { below } else { below + 1 }
}

pub spec fn delay(search: Search, channels: Int, channel: Int, sweep: Int) -> Int {
  opaque

  if channels == 1 { return 0 }

  // The channel's frequency is `scaled / steps`. Both 1/f² - 1/high² and 1/low² - 1/high² are
  // multiplied by low² × high² × scaled², which makes them whole numbers.
  steps = channels - 1
  scaled = search.first_mhz * steps + (search.last_mhz - search.first_mhz) * channel
  (low, high) = (min(search.first_mhz, search.last_mhz), max(search.first_mhz, search.last_mhz))
  lag = low * low * high * high * steps * steps - low * low * scaled * scaled
  whole_lag = high * high * scaled * scaled - low * low * scaled * scaled
  nearest(sweep * lag, whole_lag)
}

// Whether the sample adds to the score of the tracks that take it.
pub spec fn counts(
  recording: Recording,
  recipe: Recipe,
  raw: [u8],
  frame: Int,
  channel: Int,
) -> Bool {
  opaque

  frame < recording.frames
    and frame % recording.period != 0
    and not is_burst(recording, recipe, raw, frame)
    and is_rejected(recording, recipe, raw, frame, channel)
}

pub spec fn score(recording: Recording, recipe: Recipe, raw: [u8], frame: Int, sweep: Int) -> Int {
  opaque

  search = recipe.search else return 0
  range_list(0, recording.channels).count(channel => {
    counts(
      recording,
      recipe,
      raw,
      frame + delay(search, recording.channels, channel, sweep),
      channel,
    )
  })
}

pub spec fn hits(recording: Recording, recipe: Recipe, raw: [u8], frame: Int, sweep: Int) -> Bool {
  100 * score(recording, recipe, raw, frame, sweep) >= recipe.burst * recording.channels
}

pub spec fn has_hit(recording: Recording, recipe: Recipe, raw: [u8], frame: Int) -> Bool {
  opaque

  recipe.search is some(search)
    and any sweep in 1..=search.sweep { hits(recording, recipe, raw, frame, sweep) }
}

pub spec fn is_arrival(recording: Recording, recipe: Recipe, raw: [u8], arrival: Arrival) -> Bool {
  opaque

  search = recipe.search else return false
  1 <= arrival.sweep <= search.sweep
    and 1 <= arrival.longest_sweep <= search.sweep
    and arrival.score == score(recording, recipe, raw, arrival.frame, arrival.sweep)
    and hits(recording, recipe, raw, arrival.frame, arrival.longest_sweep)
    and every sweep in 1..=search.sweep {
      other = score(recording, recipe, raw, arrival.frame, sweep)
      (other < arrival.score or (other == arrival.score and sweep >= arrival.sweep))
        and (sweep <= arrival.longest_sweep
          or not hits(recording, recipe, raw, arrival.frame, sweep))
    }
}

pub spec fn are_arrivals(
  recording: Recording,
  recipe: Recipe,
  raw: [u8],
  frames: Span,
  arrivals: [Arrival],
) -> Bool {
  arrivals.map(arrival => arrival.frame) == range_list(frames.start, frames.end)
      .filter(frame => has_hit(recording, recipe, raw, frame))
    and every arrival in arrivals { is_arrival(recording, recipe, raw, arrival) }
}

// Whether the window has just the arrivals that the recipe's search finds, if it has one.
pub spec fn is_searched(recording: Recording, recipe: Recipe, raw: [u8], window: Window) -> Bool {
  opaque

  arrivals = window.arrivals else return recipe.search is none
  recipe.search is not none and are_arrivals(recording, recipe, raw, window.frames, arrivals)
}

// The definition leaves no choice, so any two runs agree on a window.
pub proof fn has_one_answer(
  recording: Recording,
  recipe: Recipe,
  raw: [u8],
  one: Window,
  other: Window,
) {
  require is_window(recording, recipe, raw, one), is_window(recording, recipe, raw, other)
  require is_searched(recording, recipe, raw, one), is_searched(recording, recipe, raw, other)
  require one.frames == other.frames

  claim one == other
}

// A run with a skip and a run without one agree on every window that they both have.
pub proof fn skipping_changes_no_window(
  recording: Recording,
  recipe: Recipe,
  raw: [u8],
  with_skip: Window,
  without: Window,
) {
  require is_window(recording, recipe, raw, with_skip),
    is_searched(recording, recipe, raw, with_skip)
  require is_window(recording, unskipped(recipe), raw, without)
  require is_searched(recording, unskipped(recipe), raw, without)
  require with_skip.frames == without.frames

  claim with_skip == without

  skip_changes_no_arrival(recording, recipe, raw, without)
  has_one_answer(recording, recipe, raw, with_skip, without)
}

spec fn unskipped(recipe: Recipe) -> Recipe { Recipe { ..recipe, skip: 0 } }

proof fn skip_changes_no_arrival(recording: Recording, recipe: Recipe, raw: [u8], window: Window) {
  require is_searched(recording, unskipped(recipe), raw, window)

  claim is_searched(recording, recipe, raw, window)

  prove every frame: Int {
    every sweep: Int {
      score(recording, recipe, raw, frame, sweep)
        == score(recording, unskipped(recipe), raw, frame, sweep)
    }
  }

  prove every frame: Int {
    has_hit(recording, recipe, raw, frame) == has_hit(recording, unskipped(recipe), raw, frame)
  }

  frames = range_list(window.frames.start, window.frames.end)
  prove frames.filter(frame => has_hit(recording, recipe, raw, frame))
    == frames.filter(frame => has_hit(recording, unskipped(recipe), raw, frame))
  prove every arrival: Arrival {
    is_arrival(recording, recipe, raw, arrival)
      == is_arrival(recording, unskipped(recipe), raw, arrival)
  }
}

// The quietest sample in a channel is never taken for interference, so a steady sky loses nothing.
pub proof fn quietest_is_accepted(
  recording: Recording,
  recipe: Recipe,
  raw: [u8],
  frame: Int,
  channel: Int,
) {
  require every other in 0..recording.frames {
    other % recording.period == 0
      or power(recording, raw, frame, channel) <= power(recording, raw, other, channel)
  }

  claim not is_rejected(recording, recipe, raw, frame, channel)
}
