// What FORMATS.md says a reduced file's records are, for the claims.
import ./averaging { Average, Window }
import ./checksum
import ./records { Record }
import ./search { Arrival }
import ./survivors { Survivor }

pub spec fn u16_at(stored: [u8], offset: Int) -> Int {
  if 0 <= offset <= stored.size - 2 {
    Int(stored[offset]) + 256 * Int(stored[offset + 1])
  } else {
    0
  }
}

pub spec fn u32_at(stored: [u8], offset: Int) -> Int {
  u16_at(stored, offset) + 0x1_0000 * u16_at(stored, offset + 2)
}

spec fn u64_at(stored: [u8], offset: Int) -> Int {
  u32_at(stored, offset) + 0x1_0000_0000 * u32_at(stored, offset + 4)
}

pub spec fn has_averages(body: [u8], averages: [Average]) -> Bool {
  every channel, average in averages {
    u32_at(body, 8 + 6 * channel) == average.millikelvin
      and u16_at(body, 12 + 6 * channel) == average.samples
  }
}

spec fn arrival_at(body: [u8], offset: Int) -> Arrival {
  Arrival {
    frame: u32_at(body, offset),
    sweep: u16(u16_at(body, offset + 4)),
    score: u16(u16_at(body, offset + 6)),
    longest_sweep: u16(u16_at(body, offset + 8)),
  }
}

pub spec fn has_arrivals(body: [u8], first: Int, arrivals: [Arrival]) -> Bool {
  every index, arrival in arrivals { arrival_at(body, first + 10 * index) == arrival }
}

pub spec fn has_bursts(body: [u8], first: Int, bursts: [Int]) -> Bool {
  every index, burst in bursts { u32_at(body, first + 4 * index) == burst }
}

pub spec fn spells_window(body: [u8], window: Window) -> Bool {
  averages_end = 8 + 6 * window.averages.size
  first_burst = averages_end + if window.arrivals is some(found) { 2 + 10 * found.size } else { 0 }
  body.size == first_burst + 4 * window.bursts.size
    and u32_at(body, 0) == window.frames.start
    and u32_at(body, 4) == window.frames.end
    and has_averages(body, window.averages)
    and has_bursts(body, first_burst, window.bursts)
    and if window.arrivals is some(found) {
      u16_at(body, averages_end) == found.size and has_arrivals(body, averages_end + 2, found)
    }
}

pub spec fn spells_survivor(body: [u8], survivor: Survivor) -> Bool {
  body.size == 24
    and u64_at(body, 0) == survivor.bytes.start
    and u64_at(body, 8) == survivor.bytes.end
    and u32_at(body, 16) == survivor.frames.start
    and u32_at(body, 20) == survivor.frames.end
}

// Whether these bytes are one record, by the size that they give.
pub spec fn is_one_record(stored: [u8]) -> Bool { stored.size == 12 + u32_at(stored, 4) }

pub spec fn spells(stored: [u8], record: Record) -> Bool {
  opaque

  if not is_one_record(stored) or not checksum.is_sealed(stored) { return false }

  body = stored[8..stored.size - 4]
  match record {
    :window(window) => stored[..4] == "AVGS" and spells_window(body, window)
    :survivor(survivor) => stored[..4] == "KEPT" and spells_survivor(body, survivor)
    :done => stored[..4] == "DONE" and body.size == 0
  }
}

// Whether the record can be in a file of this many channels, with a search or without.
pub spec fn fits(record: Record, channels: Int, is_searched: Bool) -> Bool {
  if record is :window(window) {
    window.averages.size == channels and (window.arrivals is not none) == is_searched
  } else {
    true
  }
}

// What a run needs to know of the records that have been written.
pub spec data Findings {
  first_pending: Int,
  bursts: List<Int> = [],
  arrivals: List<Arrival> = [],
  is_finished: Bool = false,
}

spec fn after_record(found: Findings, stored: [u8], channels: Int, is_searched: Bool) -> Findings {
  if stored.size < 12 { return found }
  if stored[..4] == "DONE" { return Findings { ..found, is_finished: true } }
  if stored[..4] != "AVGS" { return found }

  body = stored[8..stored.size - 4]
  averages_end = 8 + 6 * channels
  count = if is_searched { u16_at(body, averages_end) } else { 0 }
  arrivals = range_list(0, count).map(index => arrival_at(body, averages_end + 2 + 10 * index))
  first = averages_end + if is_searched { 2 + 10 * count } else { 0 }
  bursts = range_list(0, (body.size - first) / 4).map(index => u32_at(body, first + 4 * index))
  Findings {
    ..found,
    first_pending: u32_at(body, 4),
    bursts: found.bursts + bursts,
    arrivals: found.arrivals + arrivals,
  }
}

// Reads records from their bytes alone. Returns none if the last one is cut short.
pub spec fn after_records(
  found: Findings,
  stored: [u8],
  channels: Int,
  is_searched: Bool,
) -> Findings? {
  decreases stored.size

  if stored.size == 0 { return found }

  size = 12 + u32_at(stored, 4)
  if size > stored.size { return none }
  next = after_record(found, stored[..size], channels, is_searched)
  after_records(next, stored[size..], channels, is_searched)
}

pub spec fn Findings.and_then(self, record: Record) -> Findings {
  match record {
    :window(window) => Findings {
      ..self,
      first_pending: window.frames.end,
      bursts: @bursts + window.bursts,
      arrivals: @arrivals + window.found_arrivals(),
    }
    :survivor(_) => self
    :done => Findings { ..self, is_finished: true }
  }
}

pub proof fn one_more_record(
  first: Findings,
  earlier: [u8],
  stored: [u8],
  record: Record,
  channels: Int,
  is_searched: Bool,
) {
  require spells(stored, record), fits(record, channels, is_searched)
  decreases earlier.size

  claim if after_records(first, earlier, channels, is_searched) is some(found) {
    after_records(first, earlier + stored, channels, is_searched) == found.and_then(record)
  }

  size = 12 + u32_at(earlier, 4)
  if earlier.size == 0 {
    prove is_one_record(stored) and earlier + stored == stored
  } else if size <= earlier.size {
    one_more_record(
      after_record(first, earlier[..size], channels, is_searched),
      earlier[size..],
      stored,
      record,
      channels,
      is_searched,
    )
  }
}
