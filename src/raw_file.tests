import system { Disk, FakeDisk, Fs }
import unix { FileControl, FileInfo }
import ./fixtures { Night }

with Fs, Disk, FileInfo, FileControl = FakeDisk.new()

// What the last run left in the copy that it was writing.
type Leftover = synced | torn | unsynced

fn checkpoint_of(size: Size) -> Checkpoint { Checkpoint { size, digest: 7 } }

fn leave(leftover: Leftover, offset: Int) {
  file = io.open_to_write("raw", create: false)
  file.write_at(
    offset,
    if leftover is :torn { copy "torn".bytes } else { checkpoint_of(2).encode() },
  )
  if leftover is not :unsynced { file.sync() }
}

fn check_power_cut_after(leftover: Leftover) {
  io.save("raw", Night.of(2, [[1]]).raw_bytes())
  RawFile.open_to_reduce("raw").save_checkpoint(checkpoint_of(1))
  leave(leftover, each(4096, 8192))

  // Few of the ways to lose power garble a write this small, so this tries many.
  Disk.garbles_torn_writes = true
  Disk.power_loss_after = each(0..6)
  RawFile.open_to_reduce("raw").save_checkpoint(checkpoint_of(3)) catch io.Error(_) {}
  Disk.restart(each(0..200))

  expect RawFile.open_to_read("raw").read_checkpoint() is some(found) and 1 <= found.size <= 3
}

test "a power cut leaves a checkpoint, after a clean stop" {
  set_time_limit(120s)
  check_power_cut_after(:synced)
}

test "a power cut leaves a checkpoint, after another power cut" {
  set_time_limit(120s)
  check_power_cut_after(:torn)
}

test "a power cut leaves a checkpoint, after a kill" {
  set_time_limit(120s)
  check_power_cut_after(:unsynced)
}

test "last night's checkpoint isn't saved in tonight's recording" {
  io.save("raw", Night.of(2, [[1]]).raw_bytes())
  raw = RawFile.open_to_reduce("raw")
  tonight = Night.of(3, [[1]]).raw_bytes()
  io.open_to_write("raw").write_at(0, tonight)

  expect raw.save_checkpoint(checkpoint_of(1)) fails io.Error { reason: :changed, .. }
  expect io.read("raw") == tonight
}
