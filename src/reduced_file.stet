// Reading and writing a reduced file.
import io
import system { Disk }
import ./averaging { Window }
import ./checkpoint { Checkpoint, digest_continues }
import ./checksum
import ./folders
import ./layout { Findings, after_records, spells }
import ./medium
import ./problem { Problem }
import ./progress { Progress }
import ./records { Format, Header, Record, marker_size, prefix_size }
import ./survivors { Survivor }

pub fn read_header(file: io.File) -> Header { decode_header(read_stored_header(file)) }

fn read_stored_header(file: io.File) -> List<u8> {
  marker = file.read_exact(0, marker_size) else fail Problem.not_a_reduced_file
  format = Format.of(marker) else fail Problem.not_a_reduced_file
  file.read_exact(0, format.header_size) else fail Problem.not_a_reduced_file
}

fn decode_header(stored: [u8]) -> Header {
  Header.decode(stored) else fail Problem.not_a_reduced_file
}

spec fn fits(header: Header, record: Record) -> Bool {
  layout.fits(record, header.recording.channels, header.recipe.has_search())
}

// Returns the record at this offset and its bytes, which have to be in the file's first `size`.
fn read_record(file: io.File, header: Header, offset: Size, size: Size) -> (Record, List<u8>) {
  claim if succeeds { spells(result.1, result.0) and fits(header, result.0) }
  claim every contents: List<u8> {
    if succeeds and io.holds(file.name, contents) { appears_at(contents, result.1, offset) }
  }

  prefix = file.read_exact(offset, prefix_size) else fail Problem.damaged_record(offset)
  record_size = records.record_size(prefix)
  if record_size > size - offset { fail Problem.damaged_record(offset) }

  stored = file.read_exact(offset, record_size) else fail file.error(:changed)
  if stored[..prefix_size] != prefix { fail file.error(:changed) }

  record = Record.decode(stored, header.recording.channels, header.recipe.has_search())
    else fail Problem.damaged_record(offset)
  (record, stored)
}

// Visits the records up to the first wrong one, and fails unless the file is finished and whole.
pub fn read_records<E>(file: io.File, header: Header, visit: fn(Record) fails E) {
  size = file.size()
  var offset: Size = header.size(), progress = Progress.new(header.recording, header.recipe)
  while not progress.is_complete() {
    if offset >= size { fail Problem.unfinished }

    (record, stored) = read_record(file, header, offset, size)
    match record {
      :window(window) if progress.is_followed_by(window) => progress.add(window)
      else => fail Problem.damaged_record(offset)
    }

    visit(record)
    offset += stored.size
  }

  // The bursts, the pulses and the options fix all the rest.
  for expected in closing_records(survivors.map_of(progress)) {
    if offset >= size { fail Problem.unfinished }

    (record, stored) = read_record(file, header, offset, size)
    if record != expected { fail Problem.damaged_record(offset) }

    visit(record)
    offset += stored.size
  }

  if offset < size { fail Problem.damaged_record(offset) }
}

pub fn closing_records(map: [Survivor]) -> List<Record> {
  map.map(survivor => Record.survivor(survivor)) + [:done]
}

// A reduced file that's being written. The fields describe all of it, whether or not it's synced.
pub type Writer {
  file: io.File,
  pub readonly contents: ProofOnly<List<u8>>,
  pub readonly written: Checkpoint,
  pub readonly progress: Progress,
  pub readonly is_finished: Bool,
}
  // The bytes fix all the rest, so a run that reloads them knows all that their writer knew.
  claim @written.describes(@contents)
  claim has_header(@contents, Header { recording: @progress.recording, recipe: @progress.recipe })
  claim findings(@contents, Header { recording: @progress.recording, recipe: @progress.recipe })
    == Findings {
      first_pending: @progress.first_pending,
      bursts: @progress.bursts,
      arrivals: @progress.arrivals,
      is_finished: @is_finished,
    }

spec fn has_header(contents: [u8], header: Header) -> Bool {
  contents.size >= header.size() and Header.decode(contents[..header.size()]) == header
}

spec fn findings(contents: [u8], header: Header) -> Findings? {
  if contents.size < header.size() { return none }

  stored = contents[header.size()..]
  first = Findings { first_pending: header.recipe.skip }
  after_records(first, stored, header.recording.channels, header.recipe.has_search())
}

pub spec fn Writer.name(self) -> Str { @file.name }

pub fn Writer.header(self) -> Header {
  Header { recording: @progress.recording, recipe: @progress.recipe }
}

// A run that has reloaded a checkpoint's bytes has every burst and arrival that the run which saved
// it had.
pub proof fn bytes_fix_progress(saver: Writer, resumed: Writer) {
  require resumed.contents == saver.contents

  claim resumed.progress == saver.progress and resumed.is_finished == saver.is_finished

  progress.findings_fix_events(saver.progress, resumed.progress)
}

fn Writer.after_header(take file: io.File, stored: [u8]) -> Writer {
  claim if succeeds {
    result.name() == old file.name
      and result.contents == stored
      and Header.decode(stored) == result.header()
  }

  header = decode_header(stored)
  var written = Checkpoint {}
  written.extend(stored)
  progress = Progress.new(header.recording, header.recipe)
  Writer { file, contents: proof_only(stored), written, progress, is_finished: false }
}

// Never replaces a file. It does take over a bare header, which a killed run may have left.
pub fn Writer.create(path: Path, header: Header) -> Writer {
  claim if succeeds {
    result.name() == path.display() and result.header() == header and is_way_synced(path)
  }

  claim every contents: List<u8> {
    if succeeds and io.holds(path.display(), contents) { result.contents == contents }
  }

  stored = header.encode()
  io.save_new(path, stored) catch io.Error { reason: :exists, .. } {}

  file = open_locked(path)
  check_is_bare(file, header)

  proof records.header_reads_back(header)
  Writer.after_header(file, stored)
}

// Fails unless the file has this header and nothing else.
pub fn check_is_bare(file: io.File, header: Header) {
  if file.size() != header.size() or file.read_exact(0, header.size()) != header.encode() {
    fail file.error(:exists)
  }
}

// Only reads. The file has to be the checkpoint's own, of this recording and with these options.
pub fn Writer.resume(path: Path, header: Header, checkpoint: Checkpoint) -> Writer {
  claim never uses files except [files.read, open_locked]
  claim if succeeds {
    result.name() == path.display() and result.header() == header and result.written == checkpoint
  }

  claim if succeeds { is_way_synced(path) }

  claim every contents: List<u8> {
    if succeeds and io.holds(path.display(), contents) { result.contents.is_prefix_of(contents) }
  }

  file = open_locked(path) catch io.Error { reason: :missing, .. } { fail Problem.results_missing }
  if not begins_with(file, checkpoint) { fail Problem.results_differ }

  stored_header = read_stored_header(file)
  var writer = Writer.after_header(file, stored_header)
  Progress { recording, recipe, .. } = writer.progress
  if recording != header.recording { fail Problem.results_differ }
  if recipe != header.recipe { fail Problem.other_recipe(recipe) }

  while writer.written.size < checkpoint.size {
    invariant writer.name() == path.display() and writer.header() == header
    invariant every contents: List<u8> {
      if io.holds(path.display(), contents) { writer.contents.is_prefix_of(contents) }
    }

    (record, stored) = read_record(writer.file, header, writer.written.size, checkpoint.size)
    if record is :window(window) and not writer.progress.is_followed_by(window) {
      fail Problem.results_differ
    }

    writer.note(record, stored)
  }

  if writer.written != checkpoint { fail Problem.results_differ }
  writer
}

// The size of what follows the checkpoint that this was resumed from.
pub fn Writer.tail_size(self) -> Int { @file.size() - @written.size }

// Whether the tail's intact records go further than a step of this many windows. The map is a step
// of its own, which waits for the last window's checkpoint.
pub fn Writer.tail_has_records_beyond(self, windows: Int) -> Bool {
  size = @file.size()
  var offset = @written.size, found = 0
  while offset < size {
    (record, stored) = read_record(@file, @header(), offset, size) catch Problem(_) { return false }
    if record is :window(_) { found += 1 } else { return not @progress.is_complete() }
    if found > windows { return true }

    offset += stored.size
  }

  false
}

// Drops even whole records. After a failed sync, those can read back correctly without being on the
// disk.
pub fn Writer.drop_tail(self) {
  claim before io.File.resize(file, size) { file.name == @name() and size == @written.size }

  @file.resize(@written.size)
}

// This covers the raw file's writes too.
pub spec fn no_write_failed() -> Bool {
  io.File.write_at never failed and io.File.sync never failed
}

pub spec fn is_way_synced(path: Path) -> Bool { folders.sync_way_to(path) returned _ }

fn open_locked(path: Path) -> io.File {
  claim if succeeds { result.name == path.display() and is_way_synced(path) }

  file = io.open_to_write(path, create: false)
  file.lock(0s) catch io.Error { reason: :busy, .. } { fail Problem.in_use }

  // Whoever named the file, or made a folder or a link on the way to it, may not have synced that.
  folders.sync_way_to(path)
  file
}

fn begins_with(file: io.File, checkpoint: Checkpoint) -> Bool {
  var found = Checkpoint {}
  file.read_with(max_bytes: checkpoint.size, piece => found.extend(piece))
  found == checkpoint
}

spec fn encoded(added: [Record]) -> [u8] { added.flat_map(record => record.encode()) }

pub fn Writer.add_windows(edit self, take windows: List<Window>) {
  proved require every window in windows { fits(@header(), :window(window)) }

  claim @name() == old @name() and @header() == old @header()
  claim (old @progress).leads_to(@progress)
  claim @contents == old @contents + encoded((old windows).map(window => Record.window(window)))
  claim if succeeds { io.File.write_at never failed }

  var added = List<Record>()
  for done, window in take windows {
    invariant added == (old windows)[..done].map(earlier => Record.window(earlier))

    added.push(:window(window))
  }

  @append(added)
}

pub fn Writer.finish(edit self, map: [Survivor]) {
  claim @name() == old @name() and @header() == old @header()
  claim @contents
    == old @contents + encoded(map.map(survivor => Record.survivor(survivor)) + [:done])
  claim @is_finished

  @append(closing_records(map))
}

// If this fails, the fields are ahead of the file, so no checkpoint may be made of them.
fn Writer.append(edit self, added: [Record]) {
  proved require every record in added { fits(@header(), record) }

  claim @name() == old @name() and @header() == old @header()
  claim (old @progress).leads_to(@progress)
  claim @contents == old @contents + encoded(added)
  claim if added.last() is some(:done) { @is_finished }

  // It writes just what it adds to `contents`, and never over what has been written.
  claim io.File.write_at.calls.size <= 1
  claim before io.File.write_at(file, offset, _) {
    file.name == old @name() and offset == old @written.size
  }

  claim if succeeds { io.File.write_at never failed }
  claim if succeeds {
    any io.File.write_at(_, _, data) returned _ { @contents == old @contents + data }
  }

  offset = @written.size
  var batch = List<u8>()
  for done, record in added {
    invariant @contents == old @contents + batch
    invariant batch == encoded(added[..done])

    stored = record.encode()
    @note(record, stored)
    batch.extend(stored)
  }

  // If another program has cut the file, writing here fills the gap with zeros, which no size
  // shows.
  last_sum = @sum_before(offset)
  @file.write_at(offset, batch)
  if @sum_before(offset) != last_sum { fail @file.error(:changed) }
}

fn Writer.sum_before(self, offset: Size) -> List<u8> {
  @file.read_exact(offset - checksum.size, checksum.size) else fail @file.error(:changed)
}

// Takes account of the file's next record, whether it's being written or reloaded.
fn Writer.note(edit self, record: Record, stored: [u8]) {
  proved require spells(stored, record) and fits(@header(), record)

  claim @name() == old @name() and @header() == old @header()
  claim (old @progress).leads_to(@progress) and @contents == old @contents + stored
  claim if record is :done { @is_finished }

  // The digest and the progress can each be worked out a record at a time.
  proof digest_continues(@contents, stored)
  proof layout.one_more_record(
    Findings { first_pending: @progress.recipe.skip },
    @contents[@header().size()..],
    stored,
    record,
    @progress.recording.channels,
    @progress.recipe.has_search(),
  )

  @contents = proof_only(@contents + stored)
  @written.extend(stored)
  match record {
    // allow(slow-guard): it only looks at the new window's bursts and arrivals
    :window(window) => @progress.add(window)
    :survivor(_) => {}
    :done => @is_finished = true
  }
}

pub fn Writer.is_in_memory(self) -> Bool { medium.is_in_memory(@file) }

// Returns none if the file system doesn't say.
pub fn Writer.free_space(self) -> Int? {
  match Disk.free_space(@file.handle) {
    :ok(bytes) => bytes
    :failed(:unsupported) => none
    :failed(reason) => fail @file.error(reason)
  }
}

// Fails if the file has been cut or written over, since the lock doesn't stop a shell's `>`.
pub fn Writer.sync(self) {
  claim if succeeds {
    any io.File.sync(synced) returned _ { synced.name == @file.name }
  }

  @file.sync()
  header = @header()
  if @file.size() != @written.size or @file.read_exact(0, header.size()) != header.encode() {
    fail @file.error(:changed)
  }
}
