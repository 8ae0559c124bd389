// An open raw file.
import file_details
import io
import ./checkpoint { Checkpoint, stored_size }
import ./medium
import ./problem { Problem }
import ./recording { Recording, block_size, frames_offset, header_size }
import ./span { Span, covers }
import ./sparse { Sparse, Target }
import ./spectra { Spectra }

const checkpoint_offsets = [block_size, 2 * block_size]

pub type RawFile { file: io.File, pub readonly recording: Recording }

pub spec fn RawFile.name(self) -> Str { @file.name }

pub fn RawFile.open_to_read(path: Path) -> RawFile { RawFile.of(io.open(path)) }

pub fn RawFile.open_to_reduce(path: Path) -> RawFile {
  claim if succeeds { result.name() == path.display() and io.File.lock returned _ }

  file = io.open_to_write(path, create: false)
  file.lock(0s) catch io.Error { reason: :busy, .. } { fail Problem.in_use }
  RawFile.of(file)
}

fn RawFile.of(take file: io.File) -> RawFile {
  header = file.read_exact(0, header_size) else fail Problem.not_a_recording
  recording = Recording.decode(header) else fail Problem.not_a_recording
  size = file.size()
  if size != recording.file_size() { fail Problem.wrong_size(recording.file_size(), size) }

  RawFile { file, recording }
}

pub fn RawFile.is_in_memory(self) -> Bool { medium.is_in_memory(@file) }

// Fails if a frame from `skip` on is damaged.
pub fn RawFile.read_frames(self, frames: Span, skip: Int = 0) -> Spectra {
  require 0 <= frames.start < frames.end <= @recording.frames

  claim never uses files except [files.read]
  claim if succeeds {
    result.frames == frames and result.channels == @recording.channels
  }

  claim if succeeds {
    every frame in result.damaged { frames.has(frame) and frame < skip }
  }

  claim every contents: List<u8> {
    if succeeds and io.holds(@file.name, contents) { result.is_from(@recording, contents) }
  }

  // The header is read last, since a recorder writes it first.
  claim if succeeds {
    RawFile.check_header returned _
      and last io.File.read_exact(_, offset, _) returned _
      and offset == 0
  }

  stored = @read_bytes(@recording.offset_of(frames.start), frames.size() * @recording.frame_size())
  @check_header()
  Spectra.decode(@recording, frames, stored, skip)
}

pub fn RawFile.read_frame(self, frame: Int) -> Spectra {
  @read_frames(Span { start: frame, end: frame + 1 })
}

spec fn copy_at(contents: [u8], offset: Int) -> Checkpoint? {
  if 0 <= offset <= contents.size - stored_size {
    Checkpoint.decode(contents[offset..offset + stored_size])
  } else {
    none
  }
}

spec fn has_intact_copy(contents: [u8], offset: Int) -> Bool {
  copy_at(contents, offset) is not none
}

spec fn has_blank_copy(contents: [u8], offset: Int) -> Bool {
  0 <= offset <= contents.size - stored_size
    and contents[offset..offset + stored_size].all(byte => byte == 0)
}

// Returns the newer copy, or none if no reduction has begun.
pub fn RawFile.read_checkpoint(self) -> Checkpoint? {
  // One intact copy is enough, and is never taken for a reduction that hasn't begun.
  claim never uses files except [files.read]
  claim every contents: List<u8> {
    if io.holds(@file.name, contents)
        and any offset in checkpoint_offsets { has_intact_copy(contents, offset) } {
      fails io.Error
        or (succeeds
          and result is some(found)
          and any offset in checkpoint_offsets { copy_at(contents, offset) == found })
    }
  }

  // Nor is any other trace of one.
  claim every contents: List<u8> {
    if succeeds and result is none and io.holds(@file.name, contents) {
      every offset in checkpoint_offsets { has_blank_copy(contents, offset) }
    }
  }

  copies = [
    @read_bytes(checkpoint_offsets[0], stored_size),
    @read_bytes(checkpoint_offsets[1], stored_size),
  ]
  intact = copies.filter_map(stored => Checkpoint.decode(stored))
  are_blank = copies.all(stored => stored.all(byte => byte == 0))
  if intact.is_empty() and not are_blank { fail Problem.damaged_checkpoint }

  intact.max_by(checkpoint => checkpoint.size)
}

spec fn is_all_synced(file: io.File) -> Bool {
  was_synced(file) and after io.File.write_at(_, _, _) returned _ { was_synced(file) }
}

spec fn was_synced(file: io.File) -> Bool {
  any io.File.sync(synced) returned _ { synced.name == file.name }
}

// Writes one copy at a time, and a torn one first, so that a power cut always leaves one intact.
// Both are written before anything is freed, so either one is safe to resume from.
pub fn RawFile.save_checkpoint(self, checkpoint: Checkpoint) {
  // The header is read again before every write.
  claim before io.File.write_at(_, _, _) {
    RawFile.check_header returned _
      and after io.File.write_at(_, _, _) returned _ { RawFile.check_header returned _ }
  }

  // Only one write is ever at risk.
  claim before io.File.write_at(_, _, _) { is_all_synced(@file) }

  // The first write never lands on the only intact copy.
  claim before io.File.write_at(_, offset, _) {
    io.File.write_at called or every contents: List<u8> {
      if io.holds(@file.name, contents) and has_intact_copy(contents, offset) {
        every other in checkpoint_offsets { has_intact_copy(contents, other) }
      }
    }
  }

  // Each copy is written once, and reaches the disk.
  claim io.File.write_at.calls.size <= 2
  claim if succeeds {
    is_all_synced(@file) and every offset in checkpoint_offsets {
      any io.File.write_at(file, at, data) returned _ {
        file.name == @file.name and at == offset and data == checkpoint.encode()
      }
    }
  }

  // A killed run may have left a copy that reads back intact but isn't on the disk yet.
  @file.sync()

  var offsets = checkpoint_offsets
  if Checkpoint.decode(@read_bytes(offsets[0], stored_size)) is not none { offsets.reverse() }

  for offset in offsets {
    @check_header()
    @file.write_at(offset, checkpoint.encode())
    @file.sync()
  }
}

pub spec fn was_punched(offset: Int) -> Bool {
  any Sparse.punch(_, start, end) returned _ { start <= offset < end }
}

// Gives these bytes back to the disk for good, even if the file has been renamed since it was
// opened.
pub fn RawFile.punch(self, holes: [Span]) {
  claim if succeeds {
    every offset: Size { was_punched(offset) == covers(holes, offset) }
  }

  claim if succeeds {
    after Sparse.punch returned _ { was_synced(@file) }
  }

  // The header is read again before every hole.
  claim before Sparse.punch(_, _, _) {
    RawFile.check_header returned _
      and after Sparse.punch returned _ { RawFile.check_header returned _ }
  }

  if holes.is_empty() { return }

  target = @target()
  for hole in holes {
    @check_header()
    Sparse.punch(target, hole.start, hole.end) catch e { fail Problem.cannot_punch(e.message) }
  }

  @file.sync()
}

// Whether there's a hole among the frames. It asks the file system, and reads none of them.
pub fn RawFile.has_holes(self) -> Bool {
  claim if succeeds {
    any Sparse.next_hole(_, start) returned found {
      start == 12288 and result == (found < @recording.file_size())
    }
  }

  target = @target()
  found = Sparse.next_hole(target, frames_offset) catch e { fail Problem.unknown_holes(e.message) }
  found < @recording.file_size()
}

// Whether the recorder reserved any space from this frame on, and never wrote it.
pub fn RawFile.has_reserved_from(self, frame: Int) -> Bool {
  claim if succeeds {
    any Sparse.has_reserved(_, start) returned found {
      start == @recording.offset_of(frame) and result == found
    }
  }

  target = @target()
  Sparse.has_reserved(target, @recording.offset_of(frame)) catch e {
    fail Problem.unknown_holes(e.message)
  }
}

// Whether a whole block of zeros begins here. Every hole is made of those.
pub fn RawFile.is_blank_block(self, offset: Size) -> Bool {
  claim never uses files except [files.read]
  claim every contents: List<u8> {
    if succeeds and io.holds(@file.name, contents) and offset + 4096 <= @recording.file_size() {
      offset + 4096 <= contents.size
        and result == contents[offset..offset + 4096].all(byte => byte == 0)
    }
  }

  offset + block_size <= @recording.file_size()
    and @read_bytes(offset, block_size).all(byte => byte == 0)
}

fn RawFile.target(self) -> Target {
  path = medium.current_path(@file)
  details = file_details.metadata_of(@file)
  Target { path, device: details.device, inode: details.inode }
}

// A recorder may ignore the lock and reuse the file. Only the header tells its frames from ours.
fn RawFile.check_header(self) {
  claim never uses files except [files.read]
  claim every contents: List<u8> {
    if succeeds and io.holds(@file.name, contents) {
      contents.size >= header_size and Recording.decode(contents[..header_size]) == @recording
    }
  }

  if Recording.decode(@read_bytes(0, header_size)) != @recording { fail @file.error(:changed) }
}

// The size was checked on opening, so the file only ends early if another program has cut it.
fn RawFile.read_bytes(self, offset: Int, size: Int) -> List<u8> {
  @file.read_exact(offset, size) else fail @file.error(:changed)
}
