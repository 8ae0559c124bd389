test "a header reads back" (header: Header) {
  expect header.encode().size == header.size()
  expect Header.decode(header.encode()) == header
}

fn check_reads_back(record: Record, channels: Int, is_searched: Bool) {
  stored = record.encode()
  expect record_size(stored[..prefix_size]) == stored.size
  expect Record.decode(stored, channels, is_searched) == record
  for size in 0..stored.size {
    expect Record.decode(stored[..size], channels, is_searched) is none
  }
}

test "a record reads back, unless it's cut short" (
  start: u32,
  end: u32,
  averages: List<Average>,
  hits: List<(u32, u16, u16, u16)>?,
  bursts: List<u32>,
) {
  arrivals = hits.map(found => found.map(((frame, sweep, score, longest_sweep)) => Arrival {
    frame,
    sweep,
    score,
    longest_sweep,
  }))

  is_searched = hits is not none
  window = Window {
    frames: Span { start, end },
    averages,
    arrivals,
    bursts: bursts.map(frame => Int(frame)),
  }

  check_reads_back(:window(window), averages.size, is_searched)
  bytes = Span { start: Int(start) << 20, end: Int(end) << 20 }
  check_reads_back(:survivor(Survivor { bytes, frames: window.frames }), averages.size, is_searched)
  check_reads_back(:done, averages.size, is_searched)
}

test "a record with a good checksum is still refused if its contents are wrong" {
  (tag, size) =
    each(("NEWS", 0), ("DONE", 1), ("KEPT", 23), ("KEPT", 25), ("AVGS", 13), ("AVGS", 15))
  expect Record.decode(tagged(tag, List.filled(size, u8(0))), 1, false) is none
  expect Record.decode(tagged("KEPT", List.filled(24, u8(0xff))), 1, false) is none
}

test "a searched window is refused if it has no room for its count or its arrivals" {
  rest: List<u8> = each([], [0], [1, 0], [1, 0, 0, 0, 0, 0], [0, 0, 0])
  expect Record.decode(tagged("AVGS", List.filled(14, u8(0)) + rest), 1, true) is none
}

test "a header is refused if its search is impossible, or doesn't go with its marker" {
  recording = Recording { id: 1, frames: 1, channels: 1, period: 2, calibrator: 1 }
  recipe = Recipe { search: Search { sweep: 1, first_mhz: 2, last_mhz: 3 } }
  var contents = copy Header { recording, recipe }.encode()[..56]
  (offset, byte) = each((7, u8('1')), (50, u8(0)), (51, u8(16)), (52, u8(0)), (52, u8(3)))
  contents[offset] = byte
  expect Header.decode(checksum.seal(contents)) is none
}

test "a header is refused if its skip is impossible, or doesn't go with its marker" {
  recording = Recording { id: 1, frames: 6, channels: 1, period: 2, calibrator: 1 }
  search: Search? = each(none, Search { sweep: 1, first_mhz: 2, last_mhz: 3 })
  stored = Header { recording, recipe: Recipe { window: 2, skip: 4, search } }.encode()
  expect Header.decode(stored)?.recipe.skip == 4

  var contents = copy stored[..stored.size - 4]
  if each(true, false) {
    contents[contents.size - 4] = each(u8(0), u8(3), u8(6), u8(8))
  } else {
    contents[7] = each(u8('1'), u8('2'), u8('5'), if search is none { u8('4') } else { u8('3') })
  }

  expect Header.decode(checksum.seal(contents)) is none
}
