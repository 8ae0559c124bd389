// README.md's rules, written slowly and plainly. It uses the program's types but none of its code.
import ./averaging { Average, Window }
import ./fixtures { Night }
import ./recipe { Recipe }
import ./recording { Recording }
import ./search { Arrival, Search }
import ./span { Span }

fn all_frames(recording: Recording) -> List<Int> {
  List.filled_by(recording.frames, frame => frame)
}

fn sky_frames(recording: Recording) -> List<Int> {
  all_frames(recording).filter(frame => frame % recording.period != 0)
}

fn surrounding_calibrations(recording: Recording, frame: Int) -> (Int, Int) {
  calibrations = all_frames(recording).filter(other => other % recording.period == 0)
  earlier = calibrations.last_where(other => other <= frame) else panic("frame 0 is one")
  (earlier, calibrations.first_where(other => other >= frame) else earlier)
}

fn is_rejected(night: Night, recipe: Recipe, frame: Int, channel: Int) -> Bool {
  neighbors = sky_frames(night.recording)
    .filter(other => 0 < (other - frame).abs() <= recipe.neighbors)
    .map(other => Int(night.spectra[other][channel]))
    .sorted()
  if neighbors.is_empty() { return false }

  lower_median = neighbors[(neighbors.size - 1) / 2]
  100 * (Int(night.spectra[frame][channel]) - lower_median) > recipe.threshold * lower_median
}

fn average(night: Night, recipe: Recipe, frames: [Int], channel: Int) -> Average {
  period = night.recording.period
  var samples = 0, power = 0, gain = 0
  for frame in frames {
    (earlier, later) = surrounding_calibrations(night.recording, frame)
    (from, to) = (Int(night.spectra[earlier][channel]), Int(night.spectra[later][channel]))
    if from == 0 or to == 0 or is_rejected(night, recipe, frame, channel) { continue }

    samples += 1
    power += period * night.spectra[frame][channel]
    if 2 * (to - from).abs() > min(from, to) {
      gain += period * min(from, to)
    } else {
      gain += period * from + (to - from) * (frame - earlier)
    }
  }

  millikelvin = power.mul_div(night.recording.calibrator, gain, :half_even) else 0
  Average { millikelvin: u32(millikelvin), samples: u16(samples) }
}

fn is_burst(night: Night, recipe: Recipe, frame: Int) -> Bool {
  channels = List.filled_by(night.recording.channels, channel => channel)
  rejected = channels.count(channel => is_rejected(night, recipe, frame, channel))
  100 * rejected / channels.size >= recipe.burst
}

fn delay(search: Search, channels: Int, channel: Int, sweep: Int) -> Int {
  if channels == 1 { return 0 }

  // Each is a frequency's square, times (channels - 1)².
  Search { first_mhz, last_mhz, .. } = search
  own = i128((first_mhz * (channels - 1) + (last_mhz - first_mhz) * channel).pow(2))
  low = i128((min(first_mhz, last_mhz) * (channels - 1)).pow(2))
  high = i128((max(first_mhz, last_mhz) * (channels - 1)).pow(2))

  // 1/a - 1/b is (b - a) / ab, and `high` cancels.
  rounded = ((high - own) * sweep).mul_div(low, own * (high - low), :half_even)
  Int(rounded else panic("it fits"))
}

pub data Hit { frame: Int, sweep: Int, score: Int }

// Returns every track that hits, by arrival and then by sweep.
pub fn hits(night: Night, recipe: Recipe) -> List<Hit> {
  search = recipe.search else return []
  channels = List.filled_by(night.recording.channels, channel => channel)
  var counted = Set<(Int, Int)>(), found = List<Hit>()
  for frame in sky_frames(night.recording).filter(frame => not is_burst(night, recipe, frame)) {
    for channel in channels {
      if is_rejected(night, recipe, frame, channel) { counted.add((frame, channel)) }
    }
  }

  for frame in recipe.skip..night.recording.frames {
    for sweep in 1..=search.sweep {
      score = channels.count(channel => {
        counted.has((frame + delay(search, channels.size, channel, sweep), channel))
      })

      if 100 * score / channels.size >= recipe.burst { found.push(Hit { frame, sweep, score }) }
    }
  }

  found
}

fn best(hits: [Hit]) -> Hit { hits.sorted_by(hit => (-hit.score, hit.frame, hit.sweep))[0] }

fn arrivals(hits: [Hit]) -> List<Arrival> {
  hits.chunks_by(hit => hit.frame).map(together => {
    Hit { frame, sweep, score } = best(together)
    longest_sweep = u16(together[together.size - 1].sweep)
    Arrival { frame, sweep: u16(sweep), score: u16(score), longest_sweep }
  })
}

pub data Pulse { frames: Span, best: Hit }

pub fn pulses(night: Night, recipe: Recipe) -> List<Pulse> {
  found = hits(night, recipe)
  frames = all_frames(night.recording)
  runs = frames.split_where(frame => not found.any(hit => hit.frame == frame))
  runs.filter(run => not run.is_empty()).map(run => {
    own = found.filter(hit => run.has(hit.frame))
    last = own.map(hit => hit.frame + hit.sweep).max() else panic("a run has hits")
    Pulse { frames: Span { start: run[0], end: min(last + 1, frames.size) }, best: best(own) }
  })
}

pub fn windows(night: Night, recipe: Recipe) -> List<Window> {
  channels = List.filled_by(night.recording.channels, channel => channel)
  arrived = arrivals(hits(night, recipe))
  var found = List<Window>()
  for start in recipe.skip..night.recording.frames by recipe.window {
    end = min(start + recipe.window, night.recording.frames)
    sky = sky_frames(night.recording).filter(frame => start <= frame < end)
    found.push(Window {
      frames: Span { start, end },
      averages: channels.map(channel => average(night, recipe, sky, channel)),
      arrivals: recipe.search.map(_ => arrived.filter(arrival => start <= arrival.frame < end)),
      bursts: sky.filter(frame => is_burst(night, recipe, frame)),
    })
  }

  found
}

// Whether the frame is in a window, or is a neighbor or a calibration of a sky frame that is.
pub fn is_computed_from(recording: Recording, recipe: Recipe, frame: Int) -> Bool {
  sky = sky_frames(recording)
  frame >= recipe.skip or sky.filter(other => other >= recipe.skip).any(other => {
    (earlier, later) = surrounding_calibrations(recording, other)
    frame == earlier
      or frame == later
      or (sky.has(frame) and (other - frame).abs() <= recipe.neighbors)
  })
}

// Returns, for each frame, whether anything depends on it while `first_pending` and the later
// frames are still to do.
pub fn needed_frames(
  recording: Recording,
  recipe: Recipe,
  first_pending: Int,
  bursts: [Int],
) -> List<Bool> {
  pending = all_frames(recording).filter(frame => frame >= first_pending)
  var needed = List.filled(recording.frames, false)
  for frame in 0..recording.frames {
    if bursts.any(burst => (frame - burst).abs() <= recipe.margin)
        or pending.any(other => (frame - other).abs() <= max(recipe.neighbors, recipe.margin)) {
      (earlier, later) = surrounding_calibrations(recording, frame)
      for held in [earlier, frame, later] { needed[held] = true }
    }
  }

  needed
}

// Returns, for each whole block of the raw file, whether it should be a hole.
pub fn freed_blocks(recording: Recording, needed: [Bool]) -> List<Bool> {
  frame_size = 12 + 2 * recording.channels
  List.filled_by(3 + recording.frames * frame_size / 4096, block => {
    offset = (block - 3) * 4096
    offset >= 0 and not needed[offset / frame_size..(offset + 4095) / frame_size + 1].has(true)
  })
}

pub fn map_rows(recording: Recording, freed: [Bool]) -> List<Text> {
  frame_size = 12 + 2 * recording.channels
  file_size = 12288 + recording.frames * frame_size
  blocks = List.filled_by(file_size.ceil_div(4096), block => block)
  var rows = List<Text>()
  for run in blocks.split_where(block => freed.get(block) == true) {
    if run.is_empty() { continue }

    (start, end) = (run[0] * 4096, min((run[0] + run.size) * 4096, file_size))
    whole =
      all_frames(recording).filter(frame => start <= 12288 + frame * frame_size <= end - frame_size)
    frames = if whole.is_empty() { "," } else { "{whole[0]},{whole[0] + whole.size}" }
    rows.push("{start},{end},{frames}")
  }

  rows
}
