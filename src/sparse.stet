// Punching and finding holes, which the standard library can't do. sparse.c answers this port.
import glue

// An open file. The path finds it, and the numbers show that it's still the same one.
pub data Target { path: List<u8>, device: Int, inode: Int } where not path.has(0)

pub port Sparse {
  // Frees the blocks in this range, which then read as zeros. The file keeps its size.
  punch(target: Target, start: Int, end: Int) fails glue.LibraryError

  // Where the first hole at or after `start` is, or the file's size if there's none. Space that's
  // reserved and was never written also reads as zeros, but only counts if the disk can't tell.
  next_hole(target: Target, start: Int) readonly -> Int fails glue.LibraryError

  // Whether the disk shows any such space at or after `start`.
  has_reserved(target: Target, start: Int) readonly -> Bool fails glue.LibraryError
}
