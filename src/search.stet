// How a pulse sweeps down the band.
import ./recording { ChannelCount, Recording }
import ./span { Span }

pub type Sweep = Int where 1 <= it <= 4096
pub type Megahertz = Int where 1 <= it <= 0xffff

// The longest sweep, in frames, and the frequencies of the first and the last channel.
pub data Search { sweep: Sweep, first_mhz: Megahertz, last_mhz: Megahertz }
  where first_mhz != last_mhz

// A frame in which some track that hits arrives. `sweep` is the smallest one with the best score.
pub data Arrival { frame: Int, sweep: u16, score: u16, longest_sweep: u16 }

// The frames that its hits sweep through.
pub fn Arrival.frames(self, recording: Recording) -> Span {
  Span { start: @frame, end: min(@frame + @longest_sweep + 1, recording.frames) }
}

// How many frames after the highest frequency a pulse of this sweep reaches the channel.
pub fn Search.delay(self, channels: ChannelCount, channel: Size, sweep: Sweep) -> Int {
  require channel < channels

  if channels == 1 { return 0 }

  // `frequency` and `top` are in units of 1/steps MHz, which makes them whole numbers.
  steps = channels - 1
  (low, high) = (min(@first_mhz, @last_mhz), max(@first_mhz, @last_mhz))
  frequency = i128(@first_mhz * (steps - channel) + @last_mhz * channel)
  top = i128(high * steps)
  numerator = (top * top - frequency * frequency) * (sweep * low * low)
  denominator = frequency * frequency * (high * high - low * low)
  Int(numerator.div_round(denominator, :half_even) else panic("the band's ends differ"))
}
