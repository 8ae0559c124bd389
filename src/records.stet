// The layout of a reduced file, which FORMATS.md describes.
import cursor
import ./averaging { Average, Window }
import ./checksum
import ./layout {
  fits, has_arrivals, has_averages, has_bursts, is_one_record, spells, spells_survivor,
  spells_window, u16_at, u32_at,
}
import ./recipe { Excess, Reach, Recipe, Share, WindowSize }
import ./recording { Recording }
import ./search { Arrival, Megahertz, Search, Sweep }
import ./span { Span }
import ./survivors { Survivor }

pub data Header { recording: Recording, recipe: Recipe } where recipe.skip < recording.frames

pub type Record = window(Window) | survivor(Survivor) | done

pub const prefix_size = 8  // A record's tag, and the size of its body.
pub const marker_size = 8

// A header's marker says which of the optional fields it has.
pub table Format       | marker: Str | has_search: Bool | has_skip: Bool | header_size: Size {
  plain                | "NIBRED01"  | false            | false          | 54
  searched             | "NIBRED02"  | true             | false          | 60
  skipped              | "NIBRED03"  | false            | true           | 58
  searched_and_skipped | "NIBRED04"  | true             | true           | 64
}

table format_with(has_search: Bool, has_skip: Bool) -> Format {
  false | false => :plain
  true  | false => :searched
  false | true  => :skipped
  true  | true  => :searched_and_skipped
}

// The format of the header that begins with these bytes.
pub fn Format.of(stored: [u8]) -> Format? {
  Format.all.first_where(format => stored.starts_with(format.marker))
}

fn Header.format(self) -> Format { format_with(@recipe.has_search(), @recipe.skip > 0) }

pub fn Header.size(self) -> Size { @format().header_size }

pub fn Header.encode(self) -> List<u8> {
  var stored = concat([@format().marker, @recording.encode()])
  stored.put_le16(u16(@recipe.window))
  stored.put_le16(u16(@recipe.neighbors))
  stored.put_le16(u16(@recipe.threshold))
  stored.put_le16(u16(@recipe.burst))
  stored.put_le32(u32(@recipe.margin))
  if @recipe.search is some(search) {
    stored.put_le16(u16(search.sweep))
    stored.put_le16(u16(search.first_mhz))
    stored.put_le16(u16(search.last_mhz))
  }

  if @recipe.skip > 0 { stored.put_le32(u32(@recipe.skip)) }

  checksum.seal(stored)
}

pub fn Header.decode(stored: [u8]) -> Header? {
  claim if result is some(header) {
    stored.size == header.size()
      and header.recipe.has_search() == (stored[7] is '2' | '4')
      and (header.recipe.skip > 0) == (stored[7] is '3' | '4')
  }

  contents = try checksum.verified(stored)
  format = try Format.of(contents)
  if stored.size != format.header_size { return none }

  fields = contents[marker_size..]
  recorded = try Recording.decode(fields[..recording.header_size])
  options = fields[recording.header_size..]
  window = try WindowSize.of(try options.le16(0))
  skip: Int = if format.has_skip { try options.le32(options.size - 4) } else { 0 }
  if format.has_skip != (skip > 0) or skip % window != 0 or skip >= recorded.frames { return none }

  Header {
    recording: recorded,
    recipe: Recipe {
      window,
      neighbors: try Reach.of(try options.le16(2)),
      threshold: try Excess.of(try options.le16(4)),
      burst: try Share.of(try options.le16(6)),
      margin: try options.le32(8),
      skip,
      search: if format.has_search { try decode_search(options[12..]) } else { none },
    },
  }
}

fn decode_search(options: [u8]) -> Search? {
  first_mhz = try Megahertz.of(try options.le16(2))
  last_mhz = try Megahertz.of(try options.le16(4))
  if first_mhz == last_mhz { return none }

  Search { sweep: try Sweep.of(try options.le16(0)), first_mhz, last_mhz }
}

pub proof fn header_reads_back(header: Header) {
  claim header.encode().size == header.size() and Header.decode(header.encode()) == header
}

pub fn Record.encode(self) -> List<u8> {
  claim spells(result, self)

  match self {
    :window(window) => tagged("AVGS", encode_window(window))
    :survivor(survivor) => tagged("KEPT", encode_survivor(survivor))
    :done => tagged("DONE", [])
  }
}

fn tagged(tag: Str, body: [u8]) -> List<u8> {
  proved require tag.size == 4

  claim is_one_record(result) and checksum.is_sealed(result)
  claim result[..4] == tag and result[8..result.size - 4] == body

  checksum.seal(concat([tag, u32(body.size).le_bytes(), body]))
}

fn encode_window(window: Window) -> List<u8> {
  claim spells_window(result, window)

  var body = List<u8>()
  body.put_le32(u32(window.frames.start))
  body.put_le32(u32(window.frames.end))
  for done, average in window.averages {
    invariant body.size == 8 + 6 * done and has_averages(body, window.averages[..done])

    body.put_le32(average.millikelvin)
    body.put_le16(average.samples)
  }

  if window.arrivals is some(arrivals) { body.append(encode_arrivals(arrivals)) }

  for done, burst in window.bursts {
    invariant spells_window(body, Window { ..window, bursts: window.bursts[..done] })

    body.put_le32(u32(burst))
  }

  body
}

fn encode_arrivals(arrivals: [Arrival]) -> List<u8> {
  claim result.size == 2 + 10 * arrivals.size
  claim u16_at(result, 0) == arrivals.size and has_arrivals(result, 2, arrivals)

  var stored = List<u8>()
  stored.put_le16(u16(arrivals.size))
  for done, arrival in arrivals {
    invariant stored.size == 2 + 10 * done and has_arrivals(stored, 2, arrivals[..done])

    stored.put_le32(u32(arrival.frame))
    stored.put_le16(arrival.sweep)
    stored.put_le16(arrival.score)
    stored.put_le16(arrival.longest_sweep)
  }

  stored
}

fn encode_survivor(survivor: Survivor) -> List<u8> {
  claim spells_survivor(result, survivor)

  var body = List<u8>()
  body.put_le64(u64(survivor.bytes.start))
  body.put_le64(u64(survivor.bytes.end))
  body.put_le32(u32(survivor.frames.start))
  body.put_le32(u32(survivor.frames.end))
  body
}

pub fn smallest_window_size(recording: Recording, recipe: Recipe) -> Int {
  prefix_size + 8 + 6 * recording.channels + 2 * Int(recipe.has_search()) + checksum.size
}

// The size of a window's record if every frame in it is a burst, and in a search an arrival too.
pub fn largest_window_size(recording: Recording, recipe: Recipe) -> Int {
  smallest_window_size(recording, recipe) + (4 + 10 * Int(recipe.has_search())) * recipe.window
}

// The size of the whole record that begins with this prefix.
pub fn record_size(prefix: [u8]) -> Int {
  require prefix.size == prefix_size

  claim result == 12 + u32_at(prefix, 4)

  prefix_size + Int(prefix.load_le32(4)) + checksum.size
}

pub fn Record.decode(stored: [u8], channels: Size, is_searched: Bool) -> Record? {
  claim if result is some(record) and is_one_record(stored) { spells(stored, record) }
  claim if result is some(record) { fits(record, channels, is_searched) }

  contents = try checksum.verified(stored)
  var body = cursor.new(try contents.slice(prefix_size, contents.size))
  record: Record = match try contents[..4].utf8() {
    "AVGS" => :window(decode_window(edit body, channels, is_searched))
    "KEPT" => :survivor(decode_survivor(edit body))
    "DONE" => :done
    else => return none
  } catch cursor.Error(_) {
    return none
  }

  if body.is_at_end() { record } else { none }
}

fn decode_window(edit body: cursor.Cursor, channels: Size, is_searched: Bool) -> Window {
  claim if succeeds {
    spells_window(old body.rest, result) and result.averages.size == channels and body.is_at_end()
  }

  claim if succeeds { (result.arrivals is not none) == is_searched }

  spec whole = body.rest
  frames = Span { start: body.le32(), end: body.le32() }
  var averages = List<Average>(), bursts = List<Int>()
  for done in 0..channels {
    invariant averages.size == done and has_averages(whole, averages)

    averages.push(Average { millikelvin: body.le32(), samples: body.le16() })
  }

  arrivals = if is_searched { decode_arrivals(edit body) } else { none }
  spec first_burst = whole.size - body.rest.size
  while not body.is_at_end() {
    invariant has_bursts(whole, first_burst, bursts)

    bursts.push(body.le32())
  }

  Window { frames, averages, arrivals, bursts }
}

fn decode_arrivals(edit body: cursor.Cursor) -> List<Arrival> {
  claim if succeeds {
    u16_at(old body.rest, 0) == result.size and has_arrivals(old body.rest, 2, result)
  }

  claim if succeeds {
    2 + 10 * result.size <= old body.rest.size
      and body.rest == (old body.rest)[2 + 10 * result.size..]
  }

  var arrivals = List<Arrival>()
  for done in 0..Int(body.le16()) {
    invariant arrivals.size == done and has_arrivals(old body.rest, 2, arrivals)

    arrivals.push(Arrival {
      frame: body.le32(),
      sweep: body.le16(),
      score: body.le16(),
      longest_sweep: body.le16(),
    })
  }

  arrivals
}

fn decode_survivor(edit body: cursor.Cursor) -> Survivor {
  claim if succeeds and body.is_at_end() { spells_survivor(old body.rest, result) }

  Survivor {
    bytes: Span { start: decode_offset(edit body), end: decode_offset(edit body) },
    frames: Span { start: body.le32(), end: body.le32() },
  }
}

fn decode_offset(edit body: cursor.Cursor) -> Int {
  offset = body.position()
  Int.of(body.le64()) else fail cursor.Error { offset, kind: :too_large }
}
