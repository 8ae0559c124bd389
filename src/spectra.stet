// Measurements reach the rest of the program only as Spectra, which only verified frames can make.
import parallel
import ./definition { frame_offset, power }
import ./problem { Problem }
import ./recording { ChannelCount, Recording, decode_frame, is_frame, is_spectrum_of }
import ./span { Span }

// Consecutive frames, apart from any skipped ones that were damaged.
pub type Spectra {
  pub readonly frames: Span,
  pub readonly channels: ChannelCount,
  pub readonly damaged: List<Int>,
  samples: List<u16>,
}
  claim @samples.size == (@frames.end - @frames.start) * @channels

pub spec fn Spectra.has(self, frame: Int) -> Bool { @frames.has(frame) and not @damaged.has(frame) }

pub spec fn Spectra.sample(self, frame: Int, channel: Int) -> u16 {
  opaque

  index = (frame - @frames.start) * @channels + channel
  if 0 <= index < @samples.size { @samples[index] } else { 0 }
}

// Whether these are the samples that a raw file has in these frames.
pub spec fn Spectra.is_from(self, recording: Recording, raw: [u8]) -> Bool {
  @channels == recording.channels and every frame in @frames.start..@frames.end {
    every channel in 0..@channels {
      @damaged.has(frame) or @sample(frame, channel) == power(recording, raw, frame, channel)
    }
  }
}

pub fn Spectra.decode(recording: Recording, frames: Span, stored: [u8], skip: Int = 0) -> Spectra {
  require stored.size == frames.size() * recording.frame_size()

  // One bad frame refuses them all, unless it's skipped, and nothing else does.
  claim succeeds == every index in 0..frames.size() {
    frames.start + index < skip
      or is_frame(
        frames.start + index,
        stored[index * recording.frame_size()..][..recording.frame_size()],
      )
  }

  // Just the bad frames are left out.
  claim if succeeds {
    every index in 0..frames.size() {
      result.has(frames.start + index) == is_frame(
        frames.start + index,
        stored[index * recording.frame_size()..][..recording.frame_size()],
      )
    }
  }

  claim if succeeds {
    every frame in result.damaged { frames.has(frame) and frame < skip }
  }

  claim if succeeds {
    result.frames == frames and result.channels == recording.channels
  }

  claim every raw: List<u8> {
    if succeeds and appears_at(raw, stored, frame_offset(recording, frames.start)) {
      result.is_from(recording, raw)
    }
  }

  channels = recording.channels
  frame_size = recording.frame_size()
  var samples = List.filled(frames.size() * channels, u16(0))
  var is_intact = List.filled(frames.size(), false)
  parallel.each_index(frames.size(), index => {
    invariant every done in 0..index {
      if is_intact[done] { is_decoded(stored, samples, channels, done) }
    }

    invariant every done in 0..index {
      is_intact[done] == is_frame(frames.start + done, stored[done * frame_size..][..frame_size])
    }

    frame = stored[index * frame_size..][..frame_size]
    is_intact[index] =
      decode_frame(frames.start + index, frame, edit samples.chunk(index, channels))
  })

  var damaged = List<Int>()
  for index, is_whole in is_intact {
    if is_whole { continue }

    frame = frames.start + index
    if frame >= skip { fail Problem.unreadable_frame(frame) }
    damaged.push(frame)
  }

  Spectra { frames, channels, damaged, samples }
}

// Returns the frame's sample for each channel.
pub fn Spectra.at(self, frame: Int) -> [u16] {
  require @frames.has(frame)
  proved require not @damaged.has(frame)

  claim result.size == @channels
    and every channel, sample in result { sample == @sample(frame, channel) }

  @samples[(frame - @frames.start) * @channels..][..@channels]
}

spec fn is_decoded(stored: [u8], samples: [u16], channels: Int, index: Int) -> Bool {
  frame_size = 12 + 2 * channels
  index >= 0
    and channels > 0
    and (index + 1) * frame_size <= stored.size
    and (index + 1) * channels <= samples.size
    and is_spectrum_of(
      stored[index * frame_size..][..frame_size],
      samples[index * channels..][..channels],
    )
}
