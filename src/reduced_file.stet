// Reading and writing a reduced file.
import io
import system { Disk }
import ./averaging { Window }
import ./checkpoint { Checkpoint }
import ./problem { Problem }
import ./progress { Progress }
import ./records { Header, Record, header_size, prefix_size }
import ./survivors { Survivor }

pub fn read_header(file: io.File) -> Header {
  stored = file.read_exact(0, header_size) else fail Problem.not_a_reduced_file
  Header.decode(stored) else fail Problem.not_a_reduced_file
}

// Visits the records in the file's first `size` bytes.
fn each_record<E>(file: io.File, header: Header, size: Int, visit: fn(Record) fails E) {
  var offset = header_size
  while offset < size {
    prefix = file.read_exact(offset, prefix_size) else fail Problem.damaged_record(offset)
    record_size = records.record_size(prefix)
    if record_size > size - offset { fail Problem.damaged_record(offset) }

    stored = file.read_exact(offset, record_size) else fail file.error(:changed)
    visit(Record.decode(stored, header.recording.channels) else fail Problem.damaged_record(offset))
    offset += record_size
  }
}

// Visits every record, and then fails if the file is unfinished.
pub fn read_records<E>(file: io.File, header: Header, visit: fn(Record) fails E) {
  var is_finished = false
  each_record(file, header, file.size(), record => {
    is_finished = record is :done
    visit(record)
  })

  if not is_finished { fail Problem.unfinished }
}

// A reduced file that's being written. The fields describe all of it, whether or not it's synced.
pub type Writer {
  file: io.File,
  pub readonly written: Checkpoint,
  pub readonly progress: Progress,
  pub readonly is_finished: Bool,
}

pub spec fn Writer.name(self) -> Str { @file.name }

pub spec fn Writer.header(self) -> Header {
  Header { recording: @progress.recording, recipe: @progress.recipe }
}

// Never replaces a file. It does take over a bare header, which a killed run may have left.
pub fn Writer.create(path: Path, header: Header) -> Writer {
  claim if succeeds {
    result.name() == path.display() and result.header() == header
  }

  var checkpoint = Checkpoint {}
  checkpoint.extend(header.encode())
  io.save_new(path, header.encode()) catch io.Error { reason: :exists, .. } {}

  file = open_locked(path)
  if file.size() != header_size or not begins_with(file, checkpoint) { fail file.error(:exists) }

  progress = Progress.new(header.recording, header.recipe)
  Writer { file, written: checkpoint, progress, is_finished: false }
}

spec fn was_matched(header: Header, checkpoint: Checkpoint) -> Bool {
  begins_with(_, checkpoint) returned true and any read_header(_) returned found { found == header }
}

// Drops whatever follows the checkpoint, even whole records. After a failed sync, those can read
// back correctly without being on the disk.
pub fn Writer.resume(path: Path, header: Header, checkpoint: Checkpoint) -> Writer {
  // It only cuts or takes over the checkpoint's own file, of this recording and with these options.
  claim before io.File.resize(_, size) {
    size == checkpoint.size and was_matched(header, checkpoint)
  }

  claim if succeeds {
    result.written == checkpoint and was_matched(header, checkpoint)
  }

  claim if succeeds {
    result.name() == path.display() and result.header() == header
  }

  file = open_locked(path) catch io.Error { reason: :missing, .. } { fail Problem.results_missing }
  if not begins_with(file, checkpoint) { fail Problem.results_differ }

  begun_with = read_header(file)
  if begun_with.recording != header.recording { fail Problem.results_differ }
  if begun_with.recipe != header.recipe { fail Problem.other_recipe(begun_with.recipe) }

  var progress = Progress.new(header.recording, header.recipe), is_finished = false
  each_record(file, header, checkpoint.size, record => match record {
    :window(window) => {
      if not progress.is_followed_by(window) { fail Problem.results_differ }

      progress.add(window)
    }
    :survivor(_) => {}
    :done => is_finished = true
  })

  if file.size() > checkpoint.size { file.resize(checkpoint.size) }
  Writer { file, written: checkpoint, progress, is_finished }
}

fn open_locked(path: Path) -> io.File {
  file = io.open_to_write(path, create: false)
  file.lock(0s) catch io.Error { reason: :busy, .. } { fail Problem.in_use }

  // Whoever gave the file this name may not have synced it.
  io.sync_parent(path)
  file
}

fn begins_with(file: io.File, checkpoint: Checkpoint) -> Bool {
  var found = Checkpoint {}
  file.read_with(max_bytes: checkpoint.size, piece => found.extend(piece))
  found == checkpoint
}

pub fn Writer.add_windows(edit self, windows: [Window]) {
  claim @name() == old @name() and @header() == old @header()
  claim (old @progress).leads_to(@progress)

  @append(windows.flat_map(window => Record.window(window).encode()))

  // allow(slow-guard): it only looks at the new window's bursts
  for window in windows {
    invariant (old @progress).leads_to(@progress)

    @progress.add(window)
  }
}

pub fn Writer.finish(edit self, map: [Survivor]) {
  claim @name() == old @name() and @header() == old @header()

  @append(map.flat_map(survivor => Record.survivor(survivor).encode()))
  @append(Record.done.encode())
  @is_finished = true
}

fn Writer.append(edit self, stored: [u8]) {
  claim @name() == old @name() and @header() == old @header()

  // Nothing that has been written is written over.
  claim before io.File.write_at(file, offset, _) {
    file.name == old @name() and offset == old @written.size
  }

  @file.write_at(@written.size, stored)
  @written.extend(stored)
}

// Returns none if the file system doesn't say.
pub fn Writer.free_space(self) -> Int? {
  match Disk.free_space(@file.handle) {
    :ok(bytes) => bytes
    :failed(:unsupported) => none
    :failed(reason) => fail @file.error(reason)
  }
}

pub fn Writer.sync(self) {
  claim if succeeds {
    any io.File.sync(synced) returned _ { synced.name == @file.name }
  }

  @file.sync()
}
