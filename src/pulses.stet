// Joins arrivals into pulses.
import ./recording { Recording }
import ./search { Arrival }
import ./span { Span }

// `arrivals` are its consecutive arrival frames, and `frames` are all that it spans.
pub data Pulse { arrivals: Span, frames: Span, best: Arrival }

// The arrivals have to be in order, and after those that the pulses already have.
pub fn extend(edit pulses: List<Pulse>, recording: Recording, arrivals: [Arrival]) {
  for arrival in arrivals {
    frames = arrival.frames(recording)
    if edit pulses.last() is some(last) and last.arrivals.end == arrival.frame {
      last.arrivals.end += 1
      last.frames.end = max(last.frames.end, frames.end)
      if arrival.score > last.best.score { last.best = arrival }
    } else {
      arrived = Span { start: arrival.frame, end: arrival.frame + 1 }
      pulses.push(Pulse { arrivals: arrived, frames, best: arrival })
    }
  }
}

pub fn of(recording: Recording, arrivals: [Arrival]) -> List<Pulse> {
  var found = List<Pulse>()
  extend(edit found, recording, arrivals)
  found
}
