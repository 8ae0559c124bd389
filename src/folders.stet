// The folders that lead to a file. A power cut can undo any name in one that hasn't been synced.
import file_details
import io
import system { Disk }
import ./problem { Problem }

const max_links = 40  // Linux follows no more than this in one path.

// Absolute paths with no links in them. `own` holds the file itself.
data Way { further_up: List<Text>, own: Text }

// Syncs each folder on the way to this file, and only passes over those further up that can't be.
pub fn sync_way_to(path: Path) {
  claim never uses files except [files.read, sync_if_possible]
  claim if succeeds {
    any way_to(file) returned way {
      file == path
        and sync_if_possible(way.own) returned true
        and every folder in way.further_up { sync_if_possible(folder) returned _ }
    }
  }

  way = way_to(path)
  if not sync_if_possible(way.own) { fail Problem.cannot_sync_folder(way.own) }
  for done, folder in way.further_up {
    invariant every index in 0..done { sync_if_possible(way.further_up[index]) returned _ }

    _ = sync_if_possible(folder)
  }
}

// Returns false if the folder is unreadable, or its file system doesn't sync folders.
// `io.sync_parent` wouldn't say so.
fn sync_if_possible(folder: Str) -> Bool {
  claim never uses files except [Disk.open, Disk.sync, Disk.close]
  claim before Disk.open(at, mode, _) {
    mode is :read and at is :path(opened) and opened == system.any_path(folder)
  }

  claim if succeeds { result == Disk.sync returned :done }
  claim if succeeds and not result {
    Disk.open returned :failed(:denied) or Disk.sync returned :failed(:invalid | :unsupported)
  }

  path = system.any_path(folder)
  opened = match Disk.open(:path(path), :read, :default) {
    :ok(handle) => handle
    :failed(:denied) => return false
    :failed(reason) => fail io.error(path, reason)
  }

  outcome = Disk.sync(opened, true)
  _ = Disk.close(opened)  // Closing only repeats a failed sync's error.
  match outcome {
    :done => true
    :failed(:invalid | :unsupported) => false
    :failed(reason) => fail io.error(path, reason)
  }
}

// The file's real path leaves out the folders that hold links, so the given one is followed too.
fn way_to(path: Path) -> Way {
  given = path.display()
  real = real_path(path)
  var folders = Set<Text>()
  follow(if given.starts_with("/") { given } else { "{real_path(".")}/{given}" }, edit folders)
  follow(real, edit folders)

  own = absolute(names_in(real.cut_last('/').0))
  Way { further_up: folders.keys().filter(folder => folder != own), own }
}

// Follows an absolute path as the kernel does, and adds each folder that a name is looked up in.
fn follow(path: Str, edit folders: Set<Text>) {
  var pending = names_in(path).reversed(), reached = List<Text>(), links = 0
  while pending.pop() is some(name) {
    if name == ".." {
      _ = reached.pop()
      continue
    }

    folders.add(absolute(reached))
    reached.push(name)

    // Some names can't be looked at, as in /proc.
    link = link_at(system.any_path(absolute(reached))) catch io.Error { reason: :denied, .. } {
      none
    }

    target = link else continue

    links += 1
    if links > max_links { fail io.error(system.any_path(path), :invalid) }
    if target.starts_with("/") { reached.clear() } else { _ = reached.pop() }
    pending.append(names_in(target).reversed())
  }
}

// Returns none if it isn't a link.
fn link_at(path: Path) -> Text? {
  details = file_details.metadata(path, follow: false) else fail io.error(path, :missing)
  if details.kind is :link { system.decode_file_name(file_details.link_target(path)) } else { none }
}

fn names_in(path: Str) -> List<Text> {
  path.split('/').filter(name => name != "" and name != ".").map(name => "{name}")
}

fn absolute(names: [Text]) -> Text { "/{names.join("/")}" }

fn real_path(path: Path) -> Text {
  match Disk.real_path(path) {
    :ok(real) => real
    :failed(reason) => fail io.error(path, reason)
  }
}
