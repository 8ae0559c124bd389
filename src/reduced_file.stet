// Reading and writing a reduced file.
import io
import ./problem { Problem }
import ./records { Header, Record, header_size, prefix_size }

pub fn read_header(file: io.File) -> Header {
  stored = file.read_exact(0, header_size) else fail Problem.not_a_reduced_file
  Header.decode(stored) else fail Problem.not_a_reduced_file
}

// Visits the records in the file's first `size` bytes.
fn each_record<E>(file: io.File, header: Header, size: Int, visit: fn(Record) fails E) {
  var offset = header_size
  while offset < size {
    prefix = file.read_exact(offset, prefix_size) else fail Problem.damaged_record(offset)
    record_size = records.record_size(prefix)
    if record_size > size - offset { fail Problem.damaged_record(offset) }

    stored = file.read_exact(offset, record_size) else fail file.error(:changed)
    visit(Record.decode(stored, header.recording.channels) else fail Problem.damaged_record(offset))
    offset += record_size
  }
}

// Visits every record, and then fails if the file is unfinished.
pub fn read_records<E>(file: io.File, header: Header, visit: fn(Record) fails E) {
  var is_finished = false
  each_record(file, header, file.size(), record => {
    is_finished = record is :done
    visit(record)
  })

  if not is_finished { fail Problem.unfinished }
}

// A reduced file that's being written.
pub type Writer { file: io.File, pub readonly header: Header }

pub fn Writer.create(path: Path, header: Header) -> Writer {
  io.save_new(path, header.encode())
  Writer { file: io.open_to_write(path, create: false), header }
}

pub fn Writer.add(edit self, added: [Record]) {
  @file.add(added.flat_map(record => record.encode()))
}

pub fn Writer.sync(self) { @file.sync() }
