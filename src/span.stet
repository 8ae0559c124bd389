// A range of frames or of bytes. It includes its start and not its end.
pub data Span { start: Int, end: Int }

pub fn Span.size(self) -> Int { @end - @start }

pub fn Span.has(self, position: Int) -> Bool { @start <= position < @end }

pub fn Span.is_empty(self) -> Bool { @end <= @start }

pub spec fn covers(spans: [Span], position: Int) -> Bool {
  any span in spans { span.has(position) }
}

// Whether they're in order, and none is empty or touches another.
pub spec fn are_apart(spans: [Span]) -> Bool {
  every j in 0..spans.size {
    spans[j].start < spans[j].end and every i in 0..j { spans[i].end < spans[j].start }
  }
}
