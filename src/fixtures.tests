// Recordings and fakes for the other tests.
import glue
import random
import sim
import system { Disk }
import ./medium { Medium }
import ./recipe { Recipe }
import ./recording { Recording, encode_frame, frames_offset }
import ./search { Search }
import ./span { Span }
import ./sparse { Sparse, Target }
import ./spectra { Spectra }

// The sizes of a reduced file's parts, from FORMATS.md and not from the code.
pub const plain_header_size = 54
pub const searched_header_size = 60
pub const skip_size = 4  // What `--skip` adds to either header.
pub const survivor_size = 36
pub const done_size = 12

// A whole recording in memory, with a spectrum for each frame.
pub data Night { recording: Recording, spectra: List<List<u16>> }

pub fn Night.of(period: Int, take spectra: List<List<u16>>) -> Night {
  channels = spectra[0].size
  recording = Recording { id: 1, frames: spectra.size, channels, period, calibrator: 1000 }
  Night { recording, spectra }
}

pub fn Night.raw_bytes(self) -> List<u8> {
  var stored = @recording.encode()
  stored.grow_to(frames_offset, 0)
  for frame, spectrum in @spectra { stored.extend(encode_frame(frame, spectrum)) }
  stored
}

pub fn Night.spectra_of(self, frames: Span) -> Spectra {
  stored = @raw_bytes()[@recording.offset_of(frames.start)..@recording.offset_of(frames.end)]
  Spectra.decode(@recording, frames, stored)
}

// A small night and a recipe for it. The sizes are close enough that windows, neighbors, margins
// and calibrations overlap in every way.
pub fn random_case(seed: Int) -> (Night, Recipe) {
  var rng = random.new(seed)
  frames = rng.between(1, 60)
  channels = rng.between(1, 5)
  odd_samples: [u16; 6] = [0, 1, 150, 151, 400, 65535]
  spectra = List.filled_by(frames, _ => List.filled_by(channels, _ => {
    if rng.chance(0.15) { odd_samples[rng.below(6)] } else { u16(rng.between(99, 102)) }
  }))

  var recipe = Recipe {
    window: rng.between(1, 9),
    neighbors: rng.between(1, 5),
    threshold: [1, 50, 65535][rng.below(3)],
    burst: [1, 50, 100][rng.below(3)],
    margin: rng.between(0, 6),
  }

  period = rng.between(2, 20)
  if rng.chance(0.4) {
    recipe.skip = rng.below(frames.ceil_div(recipe.window)) * recipe.window
  }

  (Night.of(period, spectra), recipe)
}

// The same with a search, and enough spikes that its pulses touch and overlap in every way.
pub fn random_search(seed: Int) -> (Night, Recipe) {
  (plain, recipe) = random_case(seed)
  var rng = random.stream(seed, 2), night = plain
  density = [0.0, 0.05, 0.2][rng.below(3)]
  for edit spectrum in night.spectra {
    for edit sample in spectrum {
      if rng.chance(density) { sample = 900 }
    }
  }

  ends = [1, 2, 3, 856, 1712, 65535]
  first = rng.below(6)
  search = Search {
    sweep: rng.between(1, 12),
    first_mhz: ends[first],
    last_mhz: ends[(first + 1 + rng.below(5)) % 6],
  }

  (night, Recipe { ..recipe, burst: [1, 40, 51, 67, 100][rng.below(5)], search })
}

// Frame 13 is a burst. Each frame is about half a block, so there's room for holes on both sides.
pub fn night_with_burst() -> Night {
  levels = List.filled_by(23, frame => u16(if frame == 13 { 900 } else { 100 + frame }))
  Night.of(9, levels.map(level => List.filled(1000, level)))
}

// With `pulse_search`, this has a pulse that arrives in frames 11 and 12, and ends with frame 18.
// Each frame has a seventh of it.
pub fn night_with_pulse() -> Night {
  var spectra = List.filled_by(34, frame => List.filled(700, u16(100 + frame)))
  for channel in 0..700 {
    spectra[11 + channel % 2 + pulse_search.delay(700, channel, 6)][channel] = 900
  }

  Night.of(9, spectra)
}

pub const pulse_search = Search { sweep: 6, first_mhz: 1001, last_mhz: 1000 }

// Everything is on a disk.
pub data FakeMedium {}

pub FakeMedium is Medium {
  fn is_memory(self, _path: [u8]) -> Bool fails glue.LibraryError {
    if sim.should_fail("statfs") { fail glue.LibraryError { message: "the disk failed" } }

    false
  }
}

// Makes a hole by writing zeros on the simulated disk. It syncs them at once, which is the worst
// case for a power cut.
pub shared type FakeSparse {
  pub is_supported: Bool = true,
  // Zeros here were never written, and aren't holes.
  pub reserved: Span = Span { start: 0, end: 0 },
}

pub FakeSparse is Sparse {
  fn punch(self, target: Target, start: Int, end: Int) fails glue.LibraryError {
    if not @is_supported {
      fail glue.LibraryError { message: "Operation not supported" }
    }

    if sim.should_fail("fallocate") { fail glue.LibraryError { message: "the disk failed" } }

    write_zeros(target, start, end)
  }

  fn next_hole(self, target: Target, start: Int) -> Int fails glue.LibraryError {
    if sim.should_fail("lseek") { fail glue.LibraryError { message: "the disk failed" } }

    found = next_zeros(target, start)
    if @reserved.has(found) { next_zeros(target, @reserved.end) } else { found }
  }

  fn has_reserved(self, _target: Target, start: Int) -> Bool fails glue.LibraryError {
    if sim.should_fail("fiemap") { fail glue.LibraryError { message: "the disk failed" } }

    start < @reserved.end
  }
}

// Takes any whole block of zeros for a hole, as a sparse copy would.
pub fn next_zeros(target: Target, start: Int) -> Int {
  failure = glue.LibraryError { message: "the disk failed" }
  path = system.any_path(target.path.utf8_lossy())
  :ok(file) = Disk.open(:path(path), :read, :default) else fail failure
  size = file.size() catch _ { fail failure }
  stored = (file.read_exact(0, size) catch _ { fail failure }) else fail failure
  for offset in start.round_up(4096)..stored.size - 4095 by 4096 {
    if stored[offset..][..4096].all(byte => byte == 0) { return offset }
  }

  stored.size
}

pub fn write_zeros(target: Target, start: Int, end: Int) {
  failure = glue.LibraryError { message: "the disk failed" }
  path = system.any_path(target.path.utf8_lossy())
  :ok(file) = Disk.open(:path(path), :write, :default) else fail failure
  if Disk.write_at(file, start, List.filled(end - start, u8(0))) is not :done { fail failure }
  if Disk.sync(file, false) is not :done { fail failure }
}
