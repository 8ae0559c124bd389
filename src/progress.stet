import ./averaging { Window }
import ./recipe { Recipe }
import ./recording { Recording }
import ./search { Arrival, are_in_order }
import ./span { Span, are_apart, covers }

// What a reduction's windows have covered and found so far.
pub type Progress {
  pub readonly recording: Recording,
  pub readonly recipe: Recipe,
  // Every frame before this one is skipped or in a finished window.
  pub readonly first_pending: Size,
  pub readonly bursts: List<Int> = [],
  pub readonly arrivals: List<Arrival> = [],
  pub readonly events: List<Span> = [],  // The runs of frames that are in bursts or pulses.
}
  claim @recipe.skip <= @first_pending <= @recording.frames
  claim @bursts.is_sorted()
  claim every burst in @bursts { @recipe.skip <= burst < @first_pending }
  claim are_in_order(@arrivals)
    and every arrival in @arrivals { @recipe.skip <= arrival.frame < @first_pending }
  claim are_apart(@events)
  claim every event in @events {
    0 <= event.start < @first_pending and event.end <= @recording.frames
  }
  claim every frame in 0..@recording.frames {
    covers(@events, frame) == is_eventful(@bursts, @arrivals, frame)
  }

// Whether the frame is a burst or in a pulse. A pulse's arrival frames are consecutive, so its span
// is just the frames from each of them through its longest sweep.
pub spec fn is_eventful(bursts: [Int], arrivals: [Arrival], frame: Int) -> Bool {
  bursts.has(frame) or any arrival in arrivals {
    arrival.frame <= frame <= arrival.frame + arrival.longest_sweep
  }
}

pub proof fn findings_fix_events(one: Progress, other: Progress) {
  require one.recording == other.recording,
    one.bursts == other.bursts,
    one.arrivals == other.arrivals

  claim one.events == other.events

  span.have_one_form(one.events, other.events, one.recording.frames)
}

pub fn Progress.new(recording: Recording, recipe: Recipe) -> Progress {
  require recipe.skip < recording.frames

  Progress { recording, recipe, first_pending: recipe.skip }
}

pub fn Progress.is_complete(self) -> Bool { @first_pending == @recording.frames }

pub fn Progress.windows_left(self) -> Int {
  (@recording.frames - @first_pending).ceil_div(@recipe.window)
}

// The frames of the next windows, as far as the recording goes.
pub fn Progress.next_frames(self, windows: Int) -> Span {
  Span {
    start: @first_pending,
    end: min(@first_pending + windows * @recipe.window, @recording.frames),
  }
}

pub fn Progress.is_followed_by(self, window: Window) -> Bool {
  arrivals = window.found_arrivals()
  @first_pending == window.frames.start < window.frames.end <= @recording.frames
    and window.bursts.is_sorted()
    and window.bursts.all(burst => window.frames.has(burst))
    and arrivals.all(arrival => window.frames.has(arrival.frame) and @could_find(arrival))
    and every index in 1..arrivals.size { arrivals[index - 1].frame < arrivals[index].frame }
}

fn Progress.could_find(self, arrival: Arrival) -> Bool {
  1 <= arrival.sweep <= arrival.longest_sweep <= @recipe.longest_sweep()
    and @recipe.hit_score(@recording.channels) <= arrival.score <= @recording.channels
}

// Whether `later` can come of adding windows to this.
pub spec fn Progress.leads_to(self, later: Progress) -> Bool {
  later.recording == @recording
    and later.recipe == @recipe
    and later.first_pending >= @first_pending
    and @bursts.is_prefix_of(later.bursts)
    and (every index in @bursts.size..later.bursts.size { later.bursts[index] >= @first_pending })
    and @arrivals.is_prefix_of(later.arrivals)
    and grows_from(@events, later.events, @first_pending)
}

// Whether the events have only grown and been added to, and only from this frame on.
spec fn grows_from(earlier: [Span], later: [Span], frame: Int) -> Bool {
  earlier.size <= later.size and every index, event in later {
    if index < earlier.size {
      event.start == earlier[index].start
        and (event.end == earlier[index].end or frame <= earlier[index].end < event.end)
    } else {
      event.start >= frame
    }
  }
}

pub fn Progress.add(edit self, window: Window) {
  require @is_followed_by(window)

  // No burst or arrival is forgotten.
  claim @bursts == old @bursts + window.bursts and @first_pending == window.frames.end
  claim @arrivals == old @arrivals + window.found_arrivals()
  claim (old self).leads_to(self)

  add_events(edit @events, spans_found(@recording, window), window.frames, @recording.frames)
  @bursts.extend(window.bursts)
  @arrivals.extend(window.found_arrivals())
  @first_pending = window.frames.end
}

// The frames of each of the window's bursts and arrivals, in the order that they start.
fn spans_found(recording: Recording, window: Window) -> List<Span> {
  proved require 0 <= window.frames.start and window.frames.end <= recording.frames
  proved require every burst in window.bursts { window.frames.has(burst) }
  proved require every arrival in window.found_arrivals() { window.frames.has(arrival.frame) }

  claim start_in_order(result, window.frames, recording.frames)
  claim every frame in 0..recording.frames {
    covers(result, frame) == is_eventful(window.bursts, window.found_arrivals(), frame)
  }

  bursts = window.bursts.map(burst => Span { start: burst, end: burst + 1 })
  pulses = window.found_arrivals().map(arrival => arrival.frames(recording))
  (bursts + pulses).sorted_by(frames => frames.start)
}

// Whether they start in order inside the window, and none is empty or goes past the limit.
spec fn start_in_order(spans: [Span], window: Span, limit: Int) -> Bool {
  every j, span in spans {
    window.has(span.start)
      and span.start < span.end <= limit
      and every i in 0..j { spans[i].start <= span.start }
  }
}

fn add_events(edit events: List<Span>, found: [Span], window: Span, limit: Int) {
  proved require are_apart(events)
    and start_in_order(found, window, limit)
    and 0 <= window.start < window.end
  proved require every event in events { 0 <= event.start < window.start and event.end <= limit }

  claim are_apart(events) and grows_from(old events, events, window.start)
  claim every event in events { 0 <= event.start < window.end and event.end <= limit }
  claim every frame: Int {
    covers(events, frame) == (covers(old events, frame) or covers(found, frame))
  }

  for frames in found { add_event(edit events, frames) }
}

fn add_event(edit events: List<Span>, frames: Span) {
  proved require are_apart(events) and frames.start < frames.end
  proved require every event in events { event.start <= frames.start }

  claim are_apart(events)
  claim every frame: Int {
    covers(events, frame) == (covers(old events, frame) or frames.has(frame))
  }

  if edit events.last() is some(last) and frames.start <= last.end {
    last.end = max(last.end, frames.end)
  } else {
    events.push(frames)
  }
}
