test "a header reads back" (recording: Recording) {
  expect recording.encode().size == header_size
  expect Recording.decode(recording.encode()) == recording
}

test "a frame reads back, but only in its own place" (frame: u32, spectrum: List<u16>) {
  stored = encode_frame(frame, spectrum)
  var decoded = List.filled(spectrum.size, u16(0))
  expect not decode_frame(Int(frame) + 1, stored, edit decoded)
  expect decode_frame(frame, stored, edit decoded)
  expect decoded == spectrum
}

test "a frame with a hole anywhere in it is refused" {
  intact = encode_frame(0, [300, 0, 65535, 7])
  var decoded = [u16(0); 4]
  for start in 0..intact.size {
    for end in start + 1..=intact.size {
      var punched = copy intact
      punched[start..end].fill(0)
      expect decode_frame(0, punched, edit decoded) == (punched == intact)
    }
  }
}
