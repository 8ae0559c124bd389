import io
import system { Disk, FakeDisk, Fs }
import unix { FileControl, FileInfo }
import ./fixtures { Night }

test "a missing frame is noticed in any step of the search"
    with Fs, Disk, FileInfo, FileControl = FakeDisk.new() {
  night = Night.of(2, List.filled(7, List.filled(1, u16(7))))
  bytes_per_read = each(1, 2, 3, 7, 8) * night.recording.frame_size()
  var stored = night.raw_bytes()
  io.save("whole", stored)
  expect is_night_intact(RawFile.open_to_read("whole"), Recipe {}, bytes_per_read)

  stored[night.recording.offset_of(each(0..7))..][..night.recording.frame_size()].fill(0)
  io.save("punched", stored)
  expect not is_night_intact(RawFile.open_to_read("punched"), Recipe {}, bytes_per_read)
}
