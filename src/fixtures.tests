// Recordings for the other tests.
import ./recording { Recording, encode_frame, frames_offset }

// A whole recording in memory, with a spectrum for each frame.
pub data Night { recording: Recording, spectra: List<List<u16>> }

pub fn Night.of(period: Int, take spectra: List<List<u16>>) -> Night {
  channels = spectra[0].size
  recording = Recording { id: 1, frames: spectra.size, channels, period, calibrator: 1000 }
  Night { recording, spectra }
}

pub fn Night.raw_bytes(self) -> List<u8> {
  var stored = @recording.encode()
  stored.grow_to(frames_offset, 0)
  for frame, spectrum in @spectra { stored.extend(encode_frame(frame, spectrum)) }
  stored
}
