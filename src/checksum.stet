// Everything that is stored ends with a CRC-32 of its own bytes.
import crc

pub const size = 4

pub spec fn is_sealed(stored: [u8]) -> Bool {
  stored.size >= size
    and little_endian(stored[stored.size - size..]) == crc.crc32_of(0, stored[..stored.size - size])
}

pub fn seal(take contents: List<u8>) -> List<u8> {
  claim is_sealed(result) and result[..result.size - size] == old contents

  sum = crc.crc32(0, contents)
  contents.put_le32(sum)
  contents
}

// Returns the bytes before the checksum, or none if they don't match it.
pub fn verified(stored: [u8]) -> [u8]? {
  claim (result is not none) == is_sealed(stored)
  claim if result is some(contents) { contents == stored[..stored.size - size] }

  sum = try stored.le32(stored.size - size)
  contents = stored[..stored.size - size]
  if crc.crc32(0, contents) == sum { contents } else { none }
}

expect seal("123456789".bytes).le32(9) == 0xcbf43926
expect verified([1, 2]) is none
