// Joins arrivals into pulses.
import ./recording { Recording }
import ./search { Arrival }
import ./span { Span }

// `arrivals` are its consecutive arrival frames, and `frames` are all that it spans.
pub data Pulse { arrivals: Span, frames: Span, best: Arrival }

// Whether no later arrival can join it, once every frame before `searched` has been searched.
pub fn Pulse.is_whole(self, recording: Recording, searched: Int) -> Bool {
  @arrivals.end < searched or searched == recording.frames
}

// The arrivals have to be in order, and after those that the pulses already have.
pub fn extend(edit pulses: List<Pulse>, recording: Recording, arrivals: [Arrival]) {
  for arrival in arrivals {
    frames = arrival.frames(recording)
    if edit pulses.last() is some(last) and last.arrivals.end == arrival.frame {
      last.arrivals.end += 1
      last.frames.end = max(last.frames.end, frames.end)
      if arrival.score > last.best.score { last.best = arrival }
    } else {
      arrived = Span { start: arrival.frame, end: arrival.frame + 1 }
      pulses.push(Pulse { arrivals: arrived, frames, best: arrival })
    }
  }
}

pub fn of(recording: Recording, arrivals: [Arrival]) -> List<Pulse> {
  var found = List<Pulse>()
  extend(edit found, recording, arrivals)
  found
}
