// Everything that is stored ends with a CRC-32 of its own bytes.
import crc

pub const size = 4

pub fn seal(take contents: List<u8>) -> List<u8> {
  sum = crc.crc32(0, contents)
  contents.put_le32(sum)
  contents
}

// Returns the bytes before the checksum, or none if they don't match it.
pub fn verified(stored: [u8]) -> [u8]? {
  sum = try stored.le32(stored.size - size)
  contents = stored[..stored.size - size]
  if crc.crc32(0, contents) == sum { contents } else { none }
}

expect seal("123456789".bytes).le32(9) == 0xcbf43926
expect verified([1, 2]) is none
