// What a file is stored on, which the standard library doesn't say. medium.c answers this port.
import glue
import io
import system
import unix { FileInfo }
import ./problem { Problem }

pub port Medium {
  // Whether the file system is one like tmpfs, where a sync succeeds and saves nothing.
  is_memory(path: [u8]) readonly -> Bool fails glue.LibraryError
    require not path.has(0)
}

pub fn is_in_memory(file: io.File) -> Bool {
  path = current_path(file)
  Medium.is_memory(path) catch e { fail Problem.unknown_medium(e.message) }
}

// Where the file is now, even if it has been renamed since it was opened.
pub fn current_path(file: io.File) -> List<u8> {
  match FileInfo.real_path_of(file.handle) {
    :ok(name) => system.raw_name_bytes(name)
    :failed(reason) => fail file.error(reason)
  }
}
