// Scores every track of a search. README.md gives the rules. Each sample is added to each of its
// tracks whether or not it's rejected, so a night full of interference takes no longer.
import parallel
import ./averaging { Window }
import ./recipe { Recipe }
import ./recording { ChannelCount, Recording }
import ./search { Arrival, Search }
import ./span { Span }
import ./spectra { Spectra }

// This many consecutive arrival frames are scored side by side.
const lanes = 128

// Each sweep adds up this many channels at a time, so that their marks stay in the cache and their
// sum fits in a byte.
const group_size = 128

// A search's delays, for each sweep from 1 and then each channel.
pub type Tracks { delays: List<List<u16>> }

pub fn Tracks.new(search: Search, channels: ChannelCount) -> Tracks {
  Tracks {
    delays: parallel.filled_by(search.sweep, index => {
      List.filled_by(channels, channel => u16(search.delay(channels, channel, index + 1)))
    }),
  }
}

// Gives each window its arrivals. The windows have to be consecutive.
pub fn Tracks.search(
  self,
  recording: Recording,
  recipe: Recipe,
  edit windows: [Window],
  nearby: Spectra,
) {
  frames = Span { start: windows[0].frames.start, end: windows[windows.size - 1].frames.end }
  batches = frames.size().ceil_div(lanes)
  reach = Span { start: frames.start, end: min(frames.end + @delays.size, recording.frames) }
  marks = mark_samples(recording, recipe, reach, batches * lanes + @delays.size, nearby)
  enough = recipe.hit_score(recording.channels)
  outcomes =
    parallel.filled_by(batches, batch => best_tracks(@scores(marks, batch * lanes), enough))

  for edit window in windows {
    var arrivals = List<Arrival>()
    for frame in window.frames.start..window.frames.end {
      outcome = outcomes[(frame - frames.start) / lanes]
      lane = (frame - frames.start) % lanes
      if outcome.score[lane] < enough { continue }

      arrivals.push(Arrival {
        frame,
        sweep: outcome.sweep[lane],
        score: outcome.score[lane],
        longest_sweep: outcome.longest_sweep[lane],
      })
    }

    window.arrivals = arrivals
  }
}

// Returns a row for each channel, with a 1 for each of these frames whose sample counts in a score.
// The rows are padded with zeros to this size.
fn mark_samples(
  recording: Recording,
  recipe: Recipe,
  frames: Span,
  size: Size,
  nearby: Spectra,
) -> List<List<u8>> {
  counted = parallel.filled_by(frames.size(), index => {
    counted_samples(recording, recipe, frames.start + index, nearby)
  })

  parallel.filled_by(recording.channels, channel => {
    List.filled_by(size, index => u8(index < counted.size and counted[index][channel]))
  })
}

// Returns, for each channel, whether the frame's sample counts in a score.
fn counted_samples(
  recording: Recording,
  recipe: Recipe,
  frame: Int,
  nearby: Spectra,
) -> List<Bool> {
  if not recording.is_calibration(frame) {
    rejected = averaging.find_interference(recording, recipe, frame, nearby)
    if not averaging.is_burst(recipe, rejected) { return rejected }
  }

  List.filled(recording.channels, false)
}

// Returns each sweep's scores, for the arrival frames that begin at this index of the marks.
fn Tracks.scores(self, marks: [List<u8>], first: Size) -> List<[u16; lanes]> {
  var scores = List.filled(@delays.size, [u16(0); lanes])
  for start in 0..marks.size by group_size {
    end = min(start + group_size, marks.size)
    for index, delays in @delays {
      add_channels(marks[start..end], delays[start..end], first, edit scores[index])
    }
  }

  scores
}

// The adds are wrapping ones only because a guard would keep this from being vectorized.
simd fn add_channels(marks: [List<u8>], delays: [u16], first: Size, edit scores: [u16; lanes]) {
  require delays.size == marks.size

  var counts = [u8(0); lanes]
  for channel, row in marks {
    delayed = row[first + delays[channel]..][..lanes]
    for lane in 0..lanes { counts[lane] = counts[lane] +% delayed[lane] }
  }

  for lane in 0..lanes { scores[lane] = scores[lane] +% u16(counts[lane]) }
}

// An Arrival's fields for each lane. They mean nothing where the score isn't enough for a hit.
data Outcome { sweep: [u16; lanes], score: [u16; lanes], longest_sweep: [u16; lanes] }

simd fn best_tracks(scores: [[u16; lanes]], enough: u16) -> Outcome {
  var best_sweep = [u16(0); lanes], best = [u16(0); lanes], longest_sweep = [u16(0); lanes]
  for index, row in scores {
    sweep = u16(index + 1)
    for lane in 0..lanes {
      best_sweep[lane] = if row[lane] > best[lane] { sweep } else { best_sweep[lane] }
      best[lane] = max(best[lane], row[lane])
      longest_sweep[lane] = if row[lane] >= enough { sweep } else { longest_sweep[lane] }
    }
  }

  Outcome { sweep: best_sweep, score: best, longest_sweep }
}
