import file_details
import glue
import random
import system { Disk, FakeDisk, Fs }
import unix { FileControl, FileInfo }
import ./fixtures { Night, done_size, plain_header_size, survivor_size }
import ./progress { Progress }
import ./sparse { Target }

with Medium = fixtures.FakeMedium {}

const ballast_size = 1 << 20

// The fake disk has no holes, so this gives their space back by shrinking another file.
shared type Refunding { freed_blocks: Set<Int> = Set() }

Refunding is Sparse {
  fn punch(edit self, target: Target, start: Int, end: Int) fails glue.LibraryError {
    fixtures.write_zeros(target, start, end)
    for block in start / 4096..end / 4096 { @freed_blocks.add(block) }

    :ok(ballast) = Disk.open(:path("ballast"), :write, :default) else panic("the test makes it")
    expect Disk.resize(ballast, ballast_size - 4096 * @freed_blocks.size) == :done
  }

  fn next_hole(self, target: Target, start: Int) -> Int fails glue.LibraryError {
    fixtures.next_zeros(target, start)
  }

  fn has_reserved(self, _target: Target, _start: Int) -> Bool fails glue.LibraryError { false }
}

test "a full disk stops the run, and room for a tenth of the results lets it finish"
    with Fs, Disk, FileInfo, FileControl = FakeDisk.new(), Sparse = Refunding {} {
  io.save("ballast", List.filled(ballast_size, u8(1)))
  io.save("raw", Night.of(50, List.filled(2000, List.filled(100, u16(7)))).raw_bytes())
  recipe = Recipe { window: 10, neighbors: 2, margin: 5 }

  Fs.free_bytes = 1000
  expect reduce("raw", "out", recipe) fails io.Error { reason: :full, .. }

  Fs.free_bytes = 11_000
  (windows, window_size) = (200, 620)
  expect reduce("raw", "out", recipe).reduced_bytes
    == plain_header_size + windows * window_size + 2 * survivor_size + done_size
}

// A steady sky of 100 channels, apart from these bursts.
fn night_of(frames: Int, bursts: [Int]) -> Night {
  levels = List.filled_by(frames, frame => u16(if bursts.has(frame) { 900 } else { 100 }))
  Night.of(50, levels.map(level => List.filled(100, level)))
}

fn report_no_space(times: Int) {
  for _ in 0..times { Disk.free_space.answer_next(:ok(0)) }
}

test "a disk that only says it's full doesn't cost a step for each window"
    with Fs, Disk, FileInfo, FileControl = FakeDisk.new(), Sparse = fixtures.FakeSparse {} {
  (window, margin, bursts) = each(
    (10, 5, 0),
    (10, 200, 3),     // Long stretches free nothing.
    (10, 10_000, 0),  // Nothing is freed until the end.
    (10, 10_000, 1),  // Nothing is ever freed.
    (1, 5, 0),        // The results outgrow what's freed.
  )

  io.save("raw", night_of(300 * window, List.filled_by(bursts, at => 1000 * at + 99)).raw_bytes())
  report_no_space(300)
  _ = reduce("raw", "out", Recipe { window, neighbors: 2, margin })
  expect Disk.free_space.calls.size <= 50
}

// The room that a reduction needs if it saves one window at a time, and frees all that it can.
fn room_needed(path: Path) -> Int {
  file = io.open(path)
  header = reduced_file.read_header(file)
  var progress = Progress.new(header.recording, header.recipe), size: Int = header.size(), most = 0
  reduced_file.read_records(file, header, record => {
    size += record.encode().size
    most = max(most, size - retention.holes(progress).sum(hole => hole.size()))
    if record is :window(window) { progress.add(window) }
  })

  most
}

test "whatever a disk reports, room for a window at a time is enough" (seed: Int)
    with Fs, Disk, FileInfo, FileControl = FakeDisk.new(), Sparse = Refunding {} {
  set_time_limit(120s)
  var rng = random.new(seed)
  window = [1, 2, 3, 4, 10, 25][rng.below(6)]
  frames = window * rng.between(2, 50)
  recipe = Recipe {
    window,
    neighbors: rng.between(1, 5),
    margin: rng.below(1 + frames / [1, 4, 20][rng.below(3)]),
    skip: if rng.chance(0.3) { window * rng.below(frames / window) } else { 0 },
    search: if rng.chance(0.3) { fixtures.pulse_search } else { none },
  }

  night = night_of(frames, List.filled_by(rng.below(5), _ => rng.below(frames)))
  for name in ["raw", "calm.raw"] { io.save("./{name}", night.raw_bytes()) }
  io.save("ballast", List.filled(ballast_size, u8(1)))
  calm = reduce("calm.raw", "calm.out", recipe)

  Sparse.freed_blocks.clear()
  io.save("ballast", List.filled(ballast_size, u8(1)))
  Fs.free_bytes = room_needed("calm.out")
  if rng.chance(0.8) { report_no_space(frames / window) }
  expect reduce("raw", "out", recipe) == calm and io.read("out") == io.read("calm.out")
}

test "a reduced file that another run has open is left alone"
    with Fs, Disk, FileInfo, FileControl = FakeDisk.new(), Sparse = fixtures.FakeSparse {} {
  night = fixtures.night_with_burst()
  io.save("raw", night.raw_bytes())
  other_run = Writer.create("out", Header { recording: night.recording, recipe: Recipe {} })

  expect reduce("raw", "out", Recipe {}) fails Problem.in_use
  expect io.read("raw") == night.raw_bytes() and io.read("out").size == other_run.written.size
}

test "results that were moved and left a link behind survive a power cut"
    with Fs, Disk, FileInfo, FileControl = FakeDisk.new(), Sparse = fixtures.FakeSparse {} {
  io.save("raw", fixtures.night_with_burst().raw_bytes())
  recipe = Recipe { window: 3, neighbors: 2, margin: 1 }
  Sparse.is_supported = false
  expect reduce("raw", "out", recipe) fails Problem.cannot_punch(_)

  // As with `mv` to another disk, nothing is synced.
  io.make_folders("far")
  io.create_new("far/out", none).add(io.read("out"))
  io.remove("out")
  file_details.make_symlink("far/out", "out")

  Sparse.is_supported = true
  summary = reduce("raw", "out", recipe)
  Disk.restart(0)
  expect io.read("far/out").size == summary.reduced_bytes
}

test "results in a folder that was just made survive a power cut"
    with Fs, Disk, FileInfo, FileControl = FakeDisk.new(), Sparse = fixtures.FakeSparse {} {
  io.save("raw", fixtures.night_with_burst().raw_bytes())
  io.make_folders("r/x", durable: false)

  summary = reduce("raw", "r/x/out", Recipe { window: 3, neighbors: 2, margin: 1 })
  Disk.restart(0)
  expect io.read("r/x/out").size == summary.reduced_bytes
}

// Like `ln -s`, this syncs nothing.
fn make_link(target: Str, folder: Str, name: Str) -> Text {
  :ok(opened) =
    Disk.open(:path(system.any_path(folder)), :manage, :default) else panic("it was made")
  expect FileControl.any_link_in(target, opened, name) is :done
  "{folder}/{name}"
}

// Makes a tangle of folders and links, none of them synced, and returns a path to a file in it.
fn tangled_path(seed: Int, contents: [u8]) -> Path {
  var rng = random.new(seed), ways: List<Text> = ["/here"]
  for index in 0..rng.between(1, 12) {
    (folder, other) = (ways[rng.below(ways.size)], ways[rng.below(ways.size)])
    io.make_folders(system.any_path("{folder}/d{index}/e"), durable: false)
    ways.push(match rng.below(4) {
      0 => "{folder}/d{index}/e"
      1 => "{folder}/d{index}/e/.."
      2 => make_link("../d{index}/./e/", "{folder}/d{index}", "link")
      else => make_link(other, "{folder}/d{index}/e", "link")
    })
  }

  var path = "{ways[rng.below(ways.size)]}/out"
  io.create_new(system.any_path(path), none).add(contents)
  for index in 0..rng.below(4) {
    path = make_link(path, ways[rng.below(ways.size)], "out{index}")
  }

  system.any_path(if rng.chance(0.5) { path } else { "{path.trim_prefix("/here/")}" })
}

test "whatever way leads to the results, it survives a power cut after the first hole" (seed: Int)
    with Fs, Disk, FileInfo, FileControl = FakeDisk.new(), Sparse = fixtures.FakeSparse {} {
  night = fixtures.night_with_burst()
  recipe = Recipe { window: 3, neighbors: 2, margin: 1 }
  io.save("raw", night.raw_bytes())
  path = tangled_path(seed, Header { recording: night.recording, recipe }.encode())

  Sparse.is_supported = false
  expect reduce("raw", path, recipe) fails Problem.cannot_punch(_)
  results = io.read(path)
  Disk.restart(0)
  expect io.read(path) == results
}

test "a folder that can't be read is passed over, unless it holds the results"
    with Fs, Disk, FileInfo, FileControl = FakeDisk.new(), Sparse = fixtures.FakeSparse {} {
  night = fixtures.night_with_burst()
  io.save("raw", night.raw_bytes())
  io.make_folders("r/x")
  mode = each(0o111, 0o311)
  file_details.chmod("r", mode)
  expect reduce("raw", "r/x/out", Recipe {}).frames == 23

  io.save("raw", night.raw_bytes())
  file_details.chmod("r/x", 0o311)
  expect reduce("raw", "r/x/new", Recipe {}) fails Problem.cannot_sync_folder("/here/r/x")
  expect io.read("raw") == night.raw_bytes()
}
