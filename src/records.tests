test "a header reads back" (header: Header) {
  expect header.encode().size == header_size
  expect Header.decode(header.encode()) == header
}

fn check_reads_back(record: Record, channels: Int) {
  stored = record.encode()
  expect record_size(stored[..prefix_size]) == stored.size
  expect Record.decode(stored, channels) == record
  for size in 0..stored.size { expect Record.decode(stored[..size], channels) is none }
}

test "a record reads back, unless it's cut short" (
  start: u32,
  end: u32,
  averages: List<Average>,
  bursts: List<u32>,
) {
  window = Window { frames: Span { start, end }, averages, bursts: bursts.map(frame => Int(frame)) }
  check_reads_back(:window(window), averages.size)
  bytes = Span { start: Int(start) << 20, end: Int(end) << 20 }
  check_reads_back(:survivor(Survivor { bytes, frames: window.frames }), averages.size)
  check_reads_back(:done, averages.size)
}

test "a record with a good checksum is still refused if its contents are wrong" {
  (tag, size) =
    each(("NEWS", 0), ("DONE", 1), ("KEPT", 23), ("KEPT", 25), ("AVGS", 13), ("AVGS", 15))
  expect Record.decode(tagged(tag, List.filled(size, u8(0))), 1) is none
  expect Record.decode(tagged("KEPT", List.filled(24, u8(0xff))), 1) is none
}
