// A range of frames or of bytes. It includes its start and not its end.
pub data Span { start: Int, end: Int }

pub fn Span.size(self) -> Int { @end - @start }

pub fn Span.has(self, position: Int) -> Bool { @start <= position < @end }

pub fn Span.is_empty(self) -> Bool { @end <= @start }
