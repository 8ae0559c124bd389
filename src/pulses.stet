// Joins arrivals into pulses.
import ./progress { is_eventful }
import ./recording { Recording }
import ./search { Arrival, are_in_order }
import ./span { Span }

// `arrivals` are its consecutive arrival frames, and `frames` are all that it spans.
pub data Pulse { arrivals: Span, frames: Span, best: Arrival }

// Whether no later arrival can join it, once every frame before `searched` has been searched.
pub fn Pulse.is_whole(self, recording: Recording, searched: Int) -> Bool {
  @arrivals.end < searched or searched == recording.frames
}

spec fn end_of(recording: Recording, arrival: Arrival) -> Int {
  min(arrival.frame + arrival.longest_sweep + 1, recording.frames)
}

// Whether it has the span and the best hit of the arrivals in its frames.
spec fn sums_up(pulse: Pulse, recording: Recording, arrivals: [Arrival]) -> Bool {
  pulse.frames.start == pulse.arrivals.start
    and arrivals.has(pulse.best)
    and pulse.arrivals.has(pulse.best.frame)
    and (any arrival in arrivals {
      pulse.arrivals.has(arrival.frame) and end_of(recording, arrival) == pulse.frames.end
    })
    and every arrival in arrivals {
      if pulse.arrivals.has(arrival.frame) {
        end_of(recording, arrival) <= pulse.frames.end
          and (arrival.score < pulse.best.score
            or (arrival.score == pulse.best.score and arrival.frame >= pulse.best.frame))
      }
    }
}

spec fn has_arrival(arrivals: [Arrival], frame: Int) -> Bool {
  any arrival in arrivals { arrival.frame == frame }
}

// Whether there's a pulse for each run of consecutive arrival frames, in order.
spec fn are_runs(pulses: [Pulse], arrivals: [Arrival]) -> Bool {
  (every j, pulse in pulses {
    not pulse.arrivals.is_empty()
      and (every i in 0..j { pulses[i].arrivals.end < pulse.arrivals.start })
      and every frame in pulse.arrivals.start..pulse.arrivals.end { has_arrival(arrivals, frame) }
  })
    and every arrival in arrivals {
      any pulse in pulses { pulse.arrivals.has(arrival.frame) }
    }
}

spec fn are_pulses(pulses: [Pulse], recording: Recording, arrivals: [Arrival]) -> Bool {
  opaque

  are_runs(pulses, arrivals) and every pulse in pulses { sums_up(pulse, recording, arrivals) }
}

// The arrival has to come after those that the pulses already have.
pub fn add(edit pulses: List<Pulse>, recording: Recording, arrival: Arrival) {
  claim every earlier: List<Arrival> {
    if are_pulses(old pulses, recording, earlier)
        and every other in earlier { other.frame < arrival.frame } {
      are_pulses(pulses, recording, earlier + [arrival])
    }
  }

  frames = arrival.frames(recording)
  if edit pulses.last() is some(last) and last.arrivals.end == arrival.frame {
    last.arrivals.end += 1
    last.frames.end = max(last.frames.end, frames.end)
    if arrival.score > last.best.score { last.best = arrival }
  } else {
    arrived = Span { start: arrival.frame, end: arrival.frame + 1 }
    pulses.push(Pulse { arrivals: arrived, frames, best: arrival })
  }
}

// Every frame of a pulse's span is one that the holes are proved to keep clear of.
pub proof fn span_is_kept(
  pulse: Pulse,
  pulses: [Pulse],
  recording: Recording,
  arrivals: [Arrival],
  frame: Int,
) {
  require are_pulses(pulses, recording, arrivals), pulses.has(pulse), pulse.frames.has(frame)

  claim frame < recording.frames and is_eventful([], arrivals, frame)

  if pulse.arrivals.has(frame) { prove has_arrival(arrivals, frame) }
}

pub fn of(recording: Recording, arrivals: [Arrival]) -> List<Pulse> {
  proved require are_in_order(arrivals)

  claim are_pulses(result, recording, arrivals)

  var found = List<Pulse>()
  for arrival in arrivals { add(edit found, recording, arrival) }
  found
}
