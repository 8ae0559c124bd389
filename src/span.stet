// A range of frames or of bytes. It includes its start and not its end.
pub data Span { start: Int, end: Int }

pub fn Span.size(self) -> Int { @end - @start }

pub fn Span.has(self, position: Int) -> Bool { @start <= position < @end }

pub fn Span.is_empty(self) -> Bool { @end <= @start }

pub spec fn covers(spans: [Span], position: Int) -> Bool {
  any span in spans { span.has(position) }
}

// Whether they're in order, and none is empty or touches another.
pub spec fn are_apart(spans: [Span]) -> Bool {
  every j in 0..spans.size {
    spans[j].start < spans[j].end and every i in 0..j { spans[i].end < spans[j].start }
  }
}

// Spans that are apart can only cover some positions in one way.
pub proof fn have_one_form(one: [Span], other: [Span], limit: Int) {
  require are_apart(one), every span in one { 0 <= span.start and span.end <= limit }
  require are_apart(other), every span in other { 0 <= span.start and span.end <= limit }
  require every position in 0..limit { covers(one, position) == covers(other, position) }
  decreases one.size

  claim one == other

  if one.size > 0 { prove covers(one, one[one.size - 1].end - 1) }
  if other.size > 0 { prove covers(other, other[other.size - 1].end - 1) }
  if one.last() is some(a) and other.last() is some(b) {
    prove not covers(one, a.start - 1) and not covers(other, b.start - 1)
    have_one_form(one[..one.size - 1], other[..other.size - 1], a.start)
  }
}
