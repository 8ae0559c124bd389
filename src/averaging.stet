// Turns frames into averages and bursts. README.md gives the rules. It's all in integers, and no
// window depends on another's results, so the answer is the same however the work is divided.
import parallel
import ./definition { Sums, is_neighbor, is_window, power, stands_out }
import ./recipe { Recipe }
import ./recording { Period, Recording }
import ./search { Arrival }
import ./span { Span }
import ./spectra { Spectra }

// One channel of one window. If it has no samples, its temperature is 0 and means nothing.
pub data Average { millikelvin: u32, samples: u16 }

pub data Window {
  frames: Span,
  averages: List<Average>,
  arrivals: List<Arrival>? = none,  // It's none unless the window has been searched.
  bursts: List<Int>,
}

pub fn Window.found_arrivals(self) -> [Arrival] { @arrivals else [] }

// The raw frames that averaging and searching some frames depend on.
pub data Sources { nearby: Span, first_calibration: Int, last_calibration: Int }

pub fn sources(recording: Recording, recipe: Recipe, frames: Span) -> Sources {
  tracked = Span { ..frames, end: frames.end + recipe.longest_sweep() }
  Sources {
    nearby: recording.around(tracked, recipe.neighbors),
    first_calibration: recording.calibration_before(frames.start),
    last_calibration: recording.calibration_after(frames.end - 1),
  }
}

// Whether any window is computed from the frame. Some of the skipped frames in `nearby` aren't,
// since a calibration has no neighbors and isn't one.
pub fn is_used(recording: Recording, recipe: Recipe, frame: Int) -> Bool {
  claim if 0 <= frame and recipe.skip < recording.frames {
    result == definition.is_computed_from(recording, recipe, frame)
  }

  if frame >= recipe.skip { return true }

  first_sky = recipe.skip + Int(recording.is_calibration(recipe.skip))

  // The first sky frame uses every skipped frame that a later one does.
  prove if first_sky < recording.frames
      and definition.is_input_of(recording, recipe, frame, first_sky) {
    definition.is_computed_from(recording, recipe, frame)
  }

  if recording.is_calibration(frame) { return frame == recording.calibration_before(recipe.skip) }

  first_sky < recording.frames and frame >= first_sky - recipe.neighbors
}

pub spec fn has_all_used(recording: Recording, recipe: Recipe, nearby: Spectra) -> Bool {
  every frame in nearby.damaged { not is_used(recording, recipe, frame) }
}

// The contents of the Sources.
pub data Inputs { nearby: Spectra, first_calibration: Spectra, last_calibration: Spectra }

pub spec fn Inputs.are_from(self, recording: Recording, raw: [u8]) -> Bool {
  @nearby.is_from(recording, raw)
    and @first_calibration.is_from(recording, raw)
    and @last_calibration.is_from(recording, raw)
}

spec fn Inputs.has(self, frame: Int) -> Bool {
  if frame < @nearby.frames.start { return @first_calibration.has(frame) }
  if frame < @nearby.frames.end { @nearby.has(frame) } else { @last_calibration.has(frame) }
}

// Whether these are all that averaging those frames needs.
pub spec fn Inputs.are_enough(self, recording: Recording, recipe: Recipe, frames: Span) -> Bool {
  recipe.skip <= frames.start < frames.end <= recording.frames
    and has_all_used(recording, recipe, @nearby)
    and @nearby.channels == recording.channels
    and @first_calibration.channels == recording.channels
    and @last_calibration.channels == recording.channels
    and 0 <= @nearby.frames.start <= max(frames.start - recipe.neighbors, 0)
    and min(frames.end + recipe.neighbors, recording.frames)
      <= @nearby.frames.end
      <= recording.frames
    and every frame in frames.start..frames.end {
      @has(recording.calibration_before(frame)) and @has(recording.calibration_after(frame))
    }
}

fn Inputs.at(self, frame: Int) -> [u16] {
  proved require @has(frame)

  claim never panics
  claim every recording: Recording {
    every raw: List<u8> {
      if @are_from(recording, raw) {
        result.size == recording.channels
          and every channel, sample in result { sample == power(recording, raw, frame, channel) }
      }
    }
  }

  if frame < @nearby.frames.start { return @first_calibration.at(frame) }
  if frame < @nearby.frames.end { @nearby.at(frame) } else { @last_calibration.at(frame) }
}

pub fn average(recording: Recording, recipe: Recipe, frames: Span, inputs: Inputs) -> List<Window> {
  require frames.start % recipe.window == 0
  require frames.end % recipe.window == 0 or frames.end == recording.frames
  proved require inputs.are_enough(recording, recipe, frames)

  claim never panics

  // The windows begin at each multiple of their size, whichever frames are asked for.
  claim result.size > 0 and result[result.size - 1].frames.end == frames.end
  claim every index, window in result {
    window.averages.size == recording.channels
      and window.arrivals is none
      and window.frames.start == frames.start + index * recipe.window
      and window.frames.end == min(window.frames.start + recipe.window, recording.frames)
  }

  claim result[0].frames.start == frames.start and every window in result {
    frames.start <= window.frames.start < window.frames.end <= frames.end
  }

  claim every raw: List<u8> {
    if inputs.are_from(recording, raw) {
      every window in result { is_window(recording, recipe, raw, window) }
    }
  }

  parallel.filled_by(frames.size().ceil_div(recipe.window), index => {
    start = frames.start + index * recipe.window
    window = Span { start, end: min(start + recipe.window, frames.end) }
    average_window(recording, recipe, window, inputs)
  })
}

// The sums over one channel's accepted samples. `gain` is scaled by the calibration period, which
// keeps the interpolation exact.
data Totals { samples: Int = 0, power: Int = 0, gain: Int = 0 }

spec fn Totals.sums(self) -> Sums { Sums { samples: @samples, power: @power, gain: @gain } }

// Whether these could be the totals of at most this many samples.
spec fn Totals.is_within(self, recording: Recording, frames: Int) -> Bool {
  0 <= @samples <= frames
    and 0 <= @power <= 0xffff * @samples
    and recording.period * @samples <= @gain <= 0xffff * 0xffff * @samples
}

fn average_window(recording: Recording, recipe: Recipe, frames: Span, inputs: Inputs) -> Window {
  proved require inputs.are_enough(recording, recipe, frames) and frames.size() <= recipe.window

  claim result.frames == frames and result.averages.size == recording.channels
  claim result.arrivals is none
  claim every raw: List<u8> {
    if inputs.are_from(recording, raw) { is_window(recording, recipe, raw, result) }
  }

  var totals = List.filled(recording.channels, Totals {}), bursts = List<Int>()
  for frame in frames.start..frames.end {
    invariant totals.size == recording.channels
    invariant every total in totals { total.is_within(recording, frame - frames.start) }
    invariant every raw: List<u8> {
      if inputs.are_from(recording, raw) {
        bursts == range_list(frames.start, frame)
          .filter(seen => definition.is_burst(recording, recipe, raw, seen))
      }
    }

    invariant every raw: List<u8> {
      if inputs.are_from(recording, raw) {
        every channel, total in totals {
          total.sums() == definition.sums(recording, recipe, raw, frames.start, frame, channel)
        }
      }
    }

    if recording.is_calibration(frame) { continue }

    prove inputs.has(frame)
      and inputs.has(recording.calibration_before(frame))
      and inputs.has(recording.calibration_after(frame))
    rejected = find_interference(recording, recipe, frame, inputs.nearby)
    prove every raw: List<u8> {
      if inputs.are_from(recording, raw) {
        is_burst(recipe, rejected) == definition.is_burst(recording, recipe, raw, frame)
      }
    }

    if is_burst(recipe, rejected) { bursts.push(frame) }
    add_frame(edit totals, recording, frame, inputs, rejected)
  }

  Window { frames, averages: totals.map(total => total.average(recording)), bursts }
}

pub fn is_burst(recipe: Recipe, rejected: [Bool]) -> Bool {
  100 * rejected.count(is_rejected => is_rejected) >= recipe.burst * rejected.size
}

// Returns, for each channel, whether the frame's sample stands out from at least half of its
// neighbors.
pub fn find_interference(
  recording: Recording,
  recipe: Recipe,
  frame: Int,
  nearby: Spectra,
) -> List<Bool> {
  proved require nearby.channels == recording.channels and has_all_used(recording, recipe, nearby)
  proved require recipe.skip <= frame < recording.frames and not recording.is_calibration(frame)

  claim result.size == recording.channels
  claim every raw: List<u8> {
    if nearby.is_from(recording, raw) {
      every channel, is_rejected in result {
        is_rejected == definition.is_rejected(recording, recipe, raw, frame, channel)
      }
    }
  }

  limits = nearby.at(frame).map(sample => quiet_limit(sample, recipe))
  var quieter = List.filled(limits.size, u16(0)), neighbors = 0
  reach = recording.around(Span { start: frame, end: frame + 1 }, recipe.neighbors)
  for other in reach.start..reach.end {
    invariant quieter.size == limits.size
      and 0 <= neighbors <= other - reach.start - Int(other > frame)
    invariant every count in quieter { count <= neighbors }
    invariant neighbors
      == range_list(reach.start, other).count(seen => is_neighbor(recording, frame, seen))
    invariant every raw: List<u8> {
      if nearby.is_from(recording, raw) {
        every channel, count in quieter {
          count == range_list(reach.start, other).count(
            seen => is_neighbor(recording, frame, seen)
              and stands_out(
                recipe,
                power(recording, raw, frame, channel),
                power(recording, raw, seen, channel),
              )
          )
        }
      }
    }

    if other == frame or recording.is_calibration(other) { continue }

    neighbors += 1
    count_below(nearby.at(other), limits, edit quieter)
  }

  // A sample with no neighbors is accepted.
  enough = max(neighbors.ceil_div(2), 1)
  quieter.map(count => count >= enough)
}

// A sample stands out from the neighbors that are below this.
fn quiet_limit(sample: u16, recipe: Recipe) -> u16 {
  claim every neighbor: u16 {
    (neighbor < result) == (100 * Int(sample) > (100 + recipe.threshold) * neighbor)
  }

  divisor = u32(100 + recipe.threshold)
  u16((100 * u32(sample) + divisor - 1) / divisor)
}

// The add is a wrapping one only because a guard would keep this from being vectorized.
simd fn count_below(spectrum: [u16], limits: [u16], edit counts: [u16]) {
  require limits.size == spectrum.size, counts.size == spectrum.size
  proved require every count in counts { count < 0xffff }

  claim every channel, count in counts {
    count == (old counts)[channel] + Int(spectrum[channel] < limits[channel])
  }

  for channel in 0..spectrum.size {
    counts[channel] = counts[channel] +% u16(spectrum[channel] < limits[channel])
  }
}

fn add_frame(
  edit totals: [Totals],
  recording: Recording,
  frame: Int,
  inputs: Inputs,
  rejected: [Bool],
) {
  proved require 0 <= frame < recording.frames and not recording.is_calibration(frame)
  proved require totals.size == recording.channels and rejected.size == recording.channels
  proved require inputs.has(frame)
    and inputs.has(recording.calibration_before(frame))
    and inputs.has(recording.calibration_after(frame))

  claim every channel, total in totals { total.follows((old totals)[channel], recording) }
  claim every recipe: Recipe {
    every raw: List<u8> {
      if inputs.are_from(recording, raw) {
        every channel, total in totals {
          if rejected[channel] == definition.is_rejected(recording, recipe, raw, frame, channel) {
            total.sums() == (old totals)[channel].sums()
              .plus(definition.share(recording, recipe, raw, frame, channel))
          }
        }
      }
    }
  }

  // With their sizes known, the loop needs no bounds checks.
  earlier = inputs.at(recording.calibration_before(frame))[..recording.channels]
  later = inputs.at(recording.calibration_after(frame))[..recording.channels]
  elapsed = u16(frame % recording.period)
  spectrum = inputs.at(frame)[..recording.channels]
  for channel, sample in spectrum {
    invariant every other, total in totals {
      before = (old totals)[other]
      if other >= channel or rejected[other] or earlier[other] == 0 or later[other] == 0 {
        total == before
      } else {
        total.samples == before.samples + 1
          and total.power == before.power + spectrum[other]
          and total.gain
            == before.gain
              + definition.gain(recording.period, elapsed, earlier[other], later[other])
      }
    }

    // A channel that didn't see the calibrator is dead.
    if rejected[channel] or earlier[channel] == 0 or later[channel] == 0 { continue }

    edit total = totals[channel]
    total.samples += 1
    total.power += sample
    total.gain += gain(recording.period, elapsed, earlier[channel], later[channel])
  }
}

// The gain this many frames after a calibration, times the period.
fn gain(period: Period, elapsed: u16, earlier: u16, later: u16) -> Int {
  proved require elapsed < period

  claim result == definition.gain(period, elapsed, earlier, later)

  // Interference only adds power, so of two calibrations that are far apart, the lower is right.
  (lower, higher) = (Int(min(earlier, later)), Int(max(earlier, later)))
  if 2 * higher > 3 * lower { return period * lower }

  (period - elapsed) * earlier + Int(elapsed) * later
}

// Whether these can come of adding at most one sample to those.
spec fn Totals.follows(self, before: Totals, recording: Recording) -> Bool {
  self == before
    or (@samples == before.samples + 1
      and 0 <= @power - before.power <= 0xffff
      and recording.period <= @gain - before.gain <= 0xffff * 0xffff)
}

fn Totals.average(self, recording: Recording) -> Average {
  proved require @is_within(recording, 0xffff)

  claim never panics
  claim definition.is_average(recording, @sums(), result)

  if @samples == 0 { return Average { millikelvin: 0, samples: 0 } }

  millikelvin = @power.mul_div(recording.calibrator * recording.period, @gain, :half_even)
    else panic("each accepted sample has a gain of at least 1")
  Average { millikelvin: u32(millikelvin), samples: u16(@samples) }
}
