// Saves a new file by way of a hidden *draft*, which only gets the name once it's whole, and only
// if the name is still free.
import file_changes
import io
import system { Disk }

// Like `io.save_new`, for a file that's too large to hold in memory.
pub fn save_new_with(path: Path, fill: fn(edit file_changes.Writer) fails io.Error) {
  if io.stat_no_follow(path) is not none { fail io.error(path, :exists) }
  if path.display().ends_with("/") { fail io.error(path, :invalid) }

  name = path.name() else fail io.error(path, :invalid)
  folder = match Disk.open_to_change(:path(path)) {
    :ok(handle) => handle
    :failed(reason) => fail io.error(path, reason)
  }

  draft = match Disk.draft(folder, name.bytes, overwrite: :nothing, mode: none) {
    :ok(handle) => io.File.of(handle, path.display())
    :failed(reason) => fail io.error(path, reason)
  }

  {
    file_changes.write_from(draft, 0, fill)
    draft.sync()
    publish(draft)
  } catch e {
    _ = Disk.unlink(draft.handle)
    _ = Disk.close(draft.handle)
    fail e
  }

  io.sync_parent(path)
}

// A canceled run leaves no file, so it doesn't publish either. Without `stays_open`, this might
// close the draft, and the caller still needs its handle to remove it after a failure.
fn publish(draft: io.File) {
  match Disk.publish(draft.handle, even_if_canceled: false, stays_open: true) {
    :done => {}
    :failed(reason) => fail draft.error(reason)
    else => fail draft.error(:other)
  }
}
