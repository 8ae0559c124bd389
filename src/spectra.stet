// Measurements reach the rest of the program only as Spectra, which only verified frames can make.
import ./problem { Problem }
import ./recording { Recording, decode_frame }
import ./span { Span }

// Consecutive frames.
pub type Spectra { pub readonly frames: Span, channels: Int, samples: List<u16> }

pub fn Spectra.decode(recording: Recording, frames: Span, stored: [u8]) -> Spectra {
  require stored.size == frames.size() * recording.frame_size()

  channels = recording.channels
  frame_size = recording.frame_size()
  var samples = List.filled(frames.size() * channels, u16(0))
  samples.parallel_chunks(channels, (first_sample, edit spectrum) => {
    index = first_sample / channels
    frame = frames.start + index
    if not decode_frame(frame, stored[index * frame_size..][..frame_size], edit spectrum) {
      fail Problem.unreadable_frame(frame)
    }
  })

  Spectra { frames, channels, samples }
}

// Returns the frame's sample for each channel.
pub fn Spectra.at(self, frame: Int) -> [u16] {
  require @frames.has(frame)

  @samples[(frame - @frames.start) * @channels..][..@channels]
}
