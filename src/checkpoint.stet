// A checkpoint says how much of the reduced file is known to be on the disk. It's kept in the raw
// file, where it needs no free space and can't be separated from the holes that rely on it.
import crc
import ./checksum

pub data Checkpoint { size: Size = 0, digest: u64 = 0 }

pub const stored_size = 24
const marker = "CKPT"

pub spec fn Checkpoint.describes(self, contents: [u8]) -> Bool {
  @size == contents.size and @digest == crc.crc64_of(0, contents)
}

// The digest isn't a CRC-32, since that would cancel out against each record's own.
pub fn Checkpoint.extend(edit self, written: [u8]) {
  claim @size == old @size + written.size
  claim @digest == crc.crc64_of(old @digest, written)

  @size += written.size
  @digest = crc.crc64(@digest, written)
}

pub proof fn digest_continues(earlier: [u8], later: [u8]) {
  decreases later.size

  claim crc.crc64_of(crc.crc64_of(0, earlier), later) == crc.crc64_of(0, earlier + later)

  if later.size > 0 { digest_continues(earlier, later[..later.size - 1]) }
}

pub fn Checkpoint.encode(self) -> List<u8> {
  claim result.size == stored_size

  checksum.seal(concat([marker, u64(@size).le_bytes(), @digest.le_bytes()]))
}

pub fn Checkpoint.decode(stored: [u8]) -> Checkpoint? {
  contents = try checksum.verified(stored)
  fields = try contents.strip_prefix(marker)
  Checkpoint { size: try Size.of(try fields.le64(0)), digest: try fields.le64(8) }
}

pub proof fn reads_back(checkpoint: Checkpoint) {
  claim Checkpoint.decode(checkpoint.encode()) == checkpoint
}

test "a checkpoint reads back" (checkpoint: Checkpoint) {
  expect checkpoint.encode().size == stored_size
  expect Checkpoint.decode(checkpoint.encode()) == checkpoint
}
