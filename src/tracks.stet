// Scores every track of a search. README.md gives the rules. Each sample is added to each of its
// tracks whether or not it's rejected, so a night full of interference takes no longer.
import parallel
import ./averaging { Window, has_all_used }
import ./definition
import ./recipe { Recipe }
import ./recording { ChannelCount, Recording }
import ./search { Arrival, Search }
import ./span { Span }
import ./spectra { Spectra }

// This many consecutive arrival frames are scored side by side.
const lanes = 128

// Each sweep adds up this many channels at a time, so that their marks stay in the cache and their
// sum fits in a byte.
const group_size = 128

// A search's delays, for each sweep from 1 and then each channel.
pub type Tracks { search: Search, channels: ChannelCount, delays: List<List<u16>> }
  claim @delays.size == @search.sweep
  claim every index, row in @delays {
    row.size == @channels and every channel, delay in row {
      delay == definition.delay(@search, @channels, channel, index + 1) and delay <= @search.sweep
    }
  }

pub fn Tracks.new(search: Search, channels: ChannelCount) -> Tracks {
  delays = parallel.filled_by(search.sweep, index => {
    List.filled_by(channels, channel => u16(search.delay(channels, channel, index + 1)))
  })

  Tracks { search, channels, delays }
}

pub spec fn Tracks.are_for(self, recording: Recording, recipe: Recipe) -> Bool {
  @channels == recording.channels and recipe.search == @search
}

// Gives each window its arrivals. The windows have to be in order.
pub fn Tracks.add_arrivals(
  self,
  recording: Recording,
  recipe: Recipe,
  edit windows: [Window],
  nearby: Spectra,
) {
  proved require @are_for(recording, recipe) and nearby.channels == recording.channels
  proved require has_all_used(recording, recipe, nearby)
  proved require windows.size > 0
    and recipe.skip <= span_of(windows).start
    and span_of(windows).end <= recording.frames
  proved require every window in windows { is_part(window.frames, span_of(windows)) }
  proved require nearby.frames == averaging.sources(recording, recipe, span_of(windows)).nearby

  claim never panics
  claim every index, window in windows {
    window.arrivals is not none
      and window == Window { ..(old windows)[index], arrivals: window.arrivals }
  }

  claim every raw: List<u8> {
    if nearby.is_from(recording, raw) {
      every window in windows { definition.is_searched(recording, recipe, raw, window) }
    }
  }

  frames = span_of(windows)
  outcomes = @outcomes(recording, recipe, frames, nearby)
  for edit window in windows {
    window.arrivals = arrivals_in(recording, recipe, window.frames, frames, outcomes)
  }
}

fn span_of(windows: [Window]) -> Span {
  require windows.size > 0

  Span { start: windows[0].frames.start, end: windows[windows.size - 1].frames.end }
}

spec fn is_part(part: Span, whole: Span) -> Bool {
  whole.start <= part.start < part.end <= whole.end
}

// Returns the outcomes of these arrival frames, in batches of `lanes`.
fn Tracks.outcomes(
  self,
  recording: Recording,
  recipe: Recipe,
  frames: Span,
  nearby: Spectra,
) -> List<Outcomes> {
  proved require @are_for(recording, recipe) and nearby.channels == recording.channels
  proved require has_all_used(recording, recipe, nearby)
  proved require recipe.skip <= frames.start < frames.end <= recording.frames
  proved require nearby.frames
    == recording.around(Span { ..frames, end: frames.end + @search.sweep }, recipe.neighbors)

  claim never panics
  claim frames.size() <= result.size * lanes
  claim every raw: List<u8> {
    if nearby.is_from(recording, raw) { are_outcomes(recording, recipe, raw, frames, result) }
  }

  batches = frames.size().ceil_div(lanes)
  reach = Span { start: frames.start, end: min(frames.end + @search.sweep, recording.frames) }
  marks = mark_samples(recording, recipe, reach, batches * lanes + @search.sweep, nearby)
  enough = recipe.hit_score(recording.channels)
  outcomes = parallel.filled_by(batches, batch => @batch_outcomes(marks, batch * lanes, enough))
  prove every raw: List<u8> {
    every batch, found in outcomes {
      every lane in 0..lanes {
        index = batch * lanes + lane
        if nearby.is_from(recording, raw) and index < frames.size() {
          is_outcome(recording, recipe, raw, found.arrival(lane, frames.start + index))
        }
      }
    }
  } by {
    best_is_outcome(self, recording, recipe, raw, marks, reach, batch * lanes + lane, found, lane)
  }

  outcomes
}

// Whether it's its frame's arrival, or has too low a score just if the frame has none.
spec fn is_outcome(recording: Recording, recipe: Recipe, raw: [u8], arrival: Arrival) -> Bool {
  opaque

  if arrival.score >= recipe.hit_score(recording.channels) {
    definition.has_hit(recording, recipe, raw, arrival.frame)
      and definition.is_arrival(recording, recipe, raw, arrival)
  } else {
    not definition.has_hit(recording, recipe, raw, arrival.frame)
  }
}

spec fn are_outcomes(
  recording: Recording,
  recipe: Recipe,
  raw: [u8],
  frames: Span,
  outcomes: [Outcomes],
) -> Bool {
  every batch, found in outcomes {
    every lane in 0..lanes {
      if batch * lanes + lane < frames.end - frames.start {
        is_outcome(recording, recipe, raw, found.arrival(lane, frames.start + batch * lanes + lane))
      }
    }
  }
}

// Picks out the arrivals in some of the frames that were searched.
fn arrivals_in(
  recording: Recording,
  recipe: Recipe,
  frames: Span,
  searched: Span,
  outcomes: [Outcomes],
) -> List<Arrival> {
  proved require 0 <= searched.start
    and searched.end <= recording.frames
    and is_part(frames, searched)
  proved require searched.size() <= outcomes.size * lanes

  claim never panics
  claim every raw: List<u8> {
    if are_outcomes(recording, recipe, raw, searched, outcomes) {
      definition.are_arrivals(recording, recipe, raw, frames, result)
    }
  }

  enough = recipe.hit_score(recording.channels)
  var arrivals = List<Arrival>()
  for frame in frames.start..frames.end {
    invariant every raw: List<u8> {
      if are_outcomes(recording, recipe, raw, searched, outcomes) {
        definition.are_arrivals(recording, recipe, raw, Span { ..frames, end: frame }, arrivals)
      }
    }

    index = frame - searched.start
    arrival = outcomes[index / lanes].arrival(index % lanes, frame)
    prove every raw: List<u8> {
      if are_outcomes(recording, recipe, raw, searched, outcomes) {
        is_outcome(recording, recipe, raw, arrival)
      }
    }

    if arrival.score >= enough { arrivals.push(arrival) }
  }

  arrivals
}

spec fn is_marked(marks: [List<Bool>], channel: Int, index: Int) -> Bool {
  0 <= channel < marks.size and 0 <= index < marks[channel].size and marks[channel][index]
}

spec fn are_marks(
  recording: Recording,
  recipe: Recipe,
  raw: [u8],
  frames: Span,
  marks: [List<Bool>],
) -> Bool {
  every channel in 0..recording.channels {
    every index: Size {
      is_marked(marks, channel, index)
        == (frames.start + index < frames.end
          and definition.counts(recording, recipe, raw, frames.start + index, channel))
    }
  }
}

// Returns a row for each channel, which says of each of these frames whether its sample counts in a
// score. The rows are padded to this size.
fn mark_samples(
  recording: Recording,
  recipe: Recipe,
  frames: Span,
  size: Size,
  nearby: Spectra,
) -> List<List<Bool>> {
  proved require nearby.channels == recording.channels and has_all_used(recording, recipe, nearby)
  proved require recipe.skip <= frames.start < frames.end <= recording.frames
    and frames.size() <= size <= 1 << 48
  proved require nearby.frames == recording.around(frames, recipe.neighbors)

  claim never panics
  claim result.size == recording.channels and every row in result { row.size == size }
  claim every raw: List<u8> {
    if nearby.is_from(recording, raw) { are_marks(recording, recipe, raw, frames, result) }
  }

  counted = parallel.filled_by(frames.size(), index => {
    counted_samples(recording, recipe, frames.start + index, nearby)
  })

  parallel.filled_by(recording.channels, channel => channel_marks(counted, channel, size))
}

fn channel_marks(counted: [List<Bool>], channel: Size, size: Size) -> List<Bool> {
  proved require size <= 1 << 48 and every row in counted { channel < row.size }

  claim never panics
  claim result.size == size
    and every index, mark in result { mark == (index < counted.size and counted[index][channel]) }

  List.filled_by(size, index => index < counted.size and counted[index][channel])
}

// Returns, for each channel, whether the frame's sample counts in a score.
fn counted_samples(
  recording: Recording,
  recipe: Recipe,
  frame: Int,
  nearby: Spectra,
) -> List<Bool> {
  proved require nearby.channels == recording.channels and has_all_used(recording, recipe, nearby)
  proved require recipe.skip <= frame < recording.frames
  proved require nearby.frames.start <= max(frame - recipe.neighbors, 0)
  proved require min(frame + recipe.neighbors + 1, recording.frames) <= nearby.frames.end

  claim never panics
  claim result.size == recording.channels
  claim every raw: List<u8> {
    if nearby.is_from(recording, raw) {
      every channel, is_counted in result {
        is_counted == definition.counts(recording, recipe, raw, frame, channel)
      }
    }
  }

  if recording.is_calibration(frame) { return List.filled(recording.channels, false) }

  rejected = averaging.find_interference(recording, recipe, frame, nearby)
  prove every raw: List<u8> {
    if nearby.is_from(recording, raw) {
      averaging.is_burst(recipe, rejected) == definition.is_burst(recording, recipe, raw, frame)
    }
  }

  if averaging.is_burst(recipe, rejected) {
    List.filled(recording.channels, false)
  } else {
    rejected
  }
}

// How many of the first `channels` have a mark on the track that arrives at this index.
spec fn tally(marks: [List<Bool>], delays: [u16], index: Int, channels: Int) -> Int {
  claim 0 <= result <= max(channels, 0)

  range_list(0, channels)
    .count(channel => is_marked(marks, channel, index + (delays.get(channel) else 0)))
}

// Returns the outcomes of the arrival frames that begin at this index of the marks.
fn Tracks.batch_outcomes(self, marks: [List<Bool>], first: Size, enough: u16) -> Outcomes {
  proved require marks.size == @channels
  proved require every row in marks { first + @search.sweep + lanes <= row.size }

  claim every lane in 0..lanes { result.is_best(lane, @tallies(marks, first + lane), enough) }

  best_tracks(@scores(marks, first), enough)
}

spec fn Tracks.tallies(self, marks: [List<Bool>], index: Int) -> [Int] {
  @delays.map(delays => tally(marks, delays, index, @channels))
}

fn Tracks.scores(self, marks: [List<Bool>], first: Size) -> List<[u16; lanes]> {
  proved require marks.size == @channels
  proved require every row in marks { first + @search.sweep + lanes <= row.size }

  claim result.size == @delays.size
  claim every index, row in result {
    every lane in 0..lanes {
      row[lane] == tally(marks, @delays[index], first + lane, @channels)
    }
  }

  var scores = List.filled(@delays.size, [u16(0); lanes]), start = 0
  while start < marks.size {
    invariant every index, row in scores {
      every lane in 0..lanes {
        row[lane] == tally(marks, @delays[index], first + lane, start)
      }
    }

    group = Span { start, end: min(start + group_size, marks.size) }
    for done, delays in @delays {
      invariant scores.size == @delays.size and every index, row in scores {
        every lane in 0..lanes {
          row[lane] == tally(
            marks,
            @delays[index],
            first + lane,
            if index < done { group.end } else { start },
          )
        }
      }

      add_channels(marks, delays, group, first, edit scores[done])
    }

    start = group.end
  }

  scores
}

// The adds are wrapping ones only because a guard would keep this from being vectorized.
simd fn add_channels(
  marks: [List<Bool>],
  delays: [u16],
  group: Span,
  first: Size,
  edit scores: [u16; lanes],
) {
  require 0 <= group.start <= group.end <= marks.size, delays.size == marks.size
  proved require every channel, row in marks { first + delays[channel] + lanes <= row.size }
  proved require group.size() <= group_size and group.end <= 0xffff
  proved require every lane in 0..lanes {
    scores[lane] == tally(marks, delays, first + lane, group.start)
  }

  claim never panics
  claim every lane in 0..lanes {
    scores[lane] == tally(marks, delays, first + lane, group.end)
  }

  var counts = [u8(0); lanes]
  for channel in group.start..group.end {
    invariant every lane in 0..lanes {
      counts[lane] <= channel - group.start
        and scores[lane] + counts[lane] == tally(marks, delays, first + lane, channel)
    }

    delayed = marks[channel][first + delays[channel]..][..lanes]
    for lane in 0..lanes { counts[lane] = counts[lane] +% u8(delayed[lane]) }
  }

  for lane in 0..lanes { scores[lane] = scores[lane] +% u16(counts[lane]) }
}

// An Arrival's fields for each lane. They mean nothing where the score isn't enough for a hit.
data Outcomes { sweep: [u16; lanes], score: [u16; lanes], longest_sweep: [u16; lanes] }

type Lane = Int where 0 <= it < lanes

fn Outcomes.arrival(self, lane: Lane, frame: Int) -> Arrival {
  Arrival { frame, sweep: @sweep[lane], score: @score[lane], longest_sweep: @longest_sweep[lane] }
}

spec fn column(scores: [[u16; lanes]], lane: Lane) -> [Int] { scores.map(row => Int(row[lane])) }

// Whether the lane sums up these scores, one for each sweep. A sweep is 0 if there's none to give.
spec fn Outcomes.is_best(self, lane: Lane, scores: [Int], enough: Int) -> Bool {
  (sweep, best, longest) = (@sweep[lane], @score[lane], @longest_sweep[lane])
  sweep <= scores.size
    and longest <= scores.size
    and best == (if sweep == 0 { 0 } else { scores[sweep - 1] })
    and (longest == 0 or scores[longest - 1] >= enough)
    and every index, score in scores {
      score <= best and (index + 1 >= sweep or score < best) and (index < longest or score < enough)
    }
}

simd fn best_tracks(scores: [[u16; lanes]], enough: u16) -> Outcomes {
  claim every lane in 0..lanes { result.is_best(lane, column(scores, lane), enough) }

  var best_sweep = [u16(0); lanes], best = [u16(0); lanes], longest_sweep = [u16(0); lanes]
  for index, row in scores {
    // Each lane sums up the sweeps so far.
    invariant every lane in 0..lanes {
      Outcomes { sweep: best_sweep, score: best, longest_sweep }.is_best(
        lane,
        column(scores, lane)[..index],
        enough,
      )
    }

    sweep = u16(index + 1)
    for lane in 0..lanes {
      best_sweep[lane] = if row[lane] > best[lane] { sweep } else { best_sweep[lane] }
      best[lane] = max(best[lane], row[lane])
      longest_sweep[lane] = if row[lane] >= enough { sweep } else { longest_sweep[lane] }
    }
  }

  Outcomes { sweep: best_sweep, score: best, longest_sweep }
}

proof fn best_is_outcome(
  tracks: Tracks,
  recording: Recording,
  recipe: Recipe,
  raw: [u8],
  marks: [List<Bool>],
  reach: Span,
  index: Size,
  found: Outcomes,
  lane: Lane,
) {
  require tracks.are_for(recording, recipe), are_marks(recording, recipe, raw, reach, marks)
  require 0 <= reach.start, reach.start + index < recording.frames
  require reach.end == recording.frames or reach.start + index + tracks.search.sweep < reach.end
  require found.is_best(lane, tracks.tallies(marks, index), recipe.hit_score(recording.channels))

  claim is_outcome(recording, recipe, raw, found.arrival(lane, reach.start + index))

  frame = reach.start + index
  prove every sweep in 1..=tracks.search.sweep {
    tracks.tallies(marks, index)[sweep - 1]
      == definition.score(recording, recipe, raw, frame, sweep)
  } by {
    prove every channel in 0..recording.channels {
      delay = definition.delay(tracks.search, recording.channels, channel, sweep)
      tracks.delays[sweep - 1][channel] == delay
        and is_marked(marks, channel, index + delay)
          == definition.counts(recording, recipe, raw, frame + delay, channel)
    }
  }
}
