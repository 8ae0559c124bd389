// Recordings for the other tests.
import random
import ./recipe { Recipe }
import ./recording { Recording, encode_frame, frames_offset }

// A whole recording in memory, with a spectrum for each frame.
pub data Night { recording: Recording, spectra: List<List<u16>> }

pub fn Night.of(period: Int, take spectra: List<List<u16>>) -> Night {
  channels = spectra[0].size
  recording = Recording { id: 1, frames: spectra.size, channels, period, calibrator: 1000 }
  Night { recording, spectra }
}

pub fn Night.raw_bytes(self) -> List<u8> {
  var stored = @recording.encode()
  stored.grow_to(frames_offset, 0)
  for frame, spectrum in @spectra { stored.extend(encode_frame(frame, spectrum)) }
  stored
}

// A small night and a recipe for it. The sizes are close enough that windows, neighbors, margins
// and calibrations overlap in every way.
pub fn random_case(seed: Int) -> (Night, Recipe) {
  var rng = random.new(seed)
  frames = rng.between(1, 60)
  channels = rng.between(1, 5)
  odd_samples: [u16; 6] = [0, 1, 150, 151, 400, 65535]
  spectra = List.filled_by(frames, _ => List.filled_by(channels, _ => {
    if rng.chance(0.15) { odd_samples[rng.below(6)] } else { u16(rng.between(99, 102)) }
  }))

  recipe = Recipe {
    window: rng.between(1, 9),
    neighbors: rng.between(1, 5),
    threshold: [1, 50, 65535][rng.below(3)],
    burst: [1, 50, 100][rng.below(3)],
    margin: rng.between(0, 6),
  }

  (Night.of(rng.between(2, 20), spectra), recipe)
}
