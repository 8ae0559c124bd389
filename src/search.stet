// How a pulse sweeps down the band.
import ./definition
import ./recording { ChannelCount, Recording }
import ./span { Span }

pub type Sweep = Int where 1 <= it <= 4096
pub type Megahertz = Int where 1 <= it <= 0xffff

// The longest sweep, in frames, and the frequencies of the first and the last channel.
pub data Search { sweep: Sweep, first_mhz: Megahertz, last_mhz: Megahertz }
  where first_mhz != last_mhz

// A frame in which some track that hits arrives. `sweep` is the smallest one with the best score.
pub data Arrival { frame: Int, sweep: u16, score: u16, longest_sweep: u16 }

pub spec fn are_in_order(arrivals: [Arrival]) -> Bool {
  every j, arrival in arrivals {
    every i in 0..j { arrivals[i].frame < arrival.frame }
  }
}

// The frames that its hits sweep through.
pub fn Arrival.frames(self, recording: Recording) -> Span {
  Span { start: @frame, end: min(@frame + @longest_sweep + 1, recording.frames) }
}

// How many frames after the highest frequency a pulse of this sweep reaches the channel.
pub fn Search.delay(self, channels: ChannelCount, channel: Size, sweep: Sweep) -> Int {
  require channel < channels

  claim never panics
  claim result == definition.delay(self, channels, channel, sweep)

  // So a pulse's span has every sample of its tracks.
  claim 0 <= result <= sweep

  if channels == 1 { return 0 }

  // `frequency` and `top` are in units of 1/steps MHz, which makes them whole numbers.
  steps = channels - 1
  (low, high) = (min(@first_mhz, @last_mhz), max(@first_mhz, @last_mhz))
  frequency = i128(@first_mhz * (steps - channel) + @last_mhz * channel)
  top = i128(high * steps)
  proof squares_rise(low * steps, frequency)
  proof squares_rise(frequency, top)
  proof lag_is_within(frequency * frequency, low * low, high * high, steps * steps)

  // The channel's share of the sweep is `lag / whole_lag`.
  lag = (top * top - frequency * frequency) * (low * low)
  whole_lag = frequency * frequency * (high * high - low * low)
  share_of(sweep, lag, whole_lag)
}

fn share_of(sweep: Sweep, part: i128, whole: i128) -> Int {
  require 0 <= part <= whole, 0 < whole < 1 << 100

  claim never panics
  claim 0 <= result <= sweep and result == definition.nearest(sweep * part, whole)

  rounded = (sweep * part).div_round(whole, :half_even) else panic("the divisor is positive")
  Int(rounded)
}

proof fn squares_rise(small: Int, large: Int) {
  require 0 <= small <= large

  claim small * small <= large * large
}

// Each parameter is the square of its namesake in `Search.delay`.
proof fn lag_is_within(frequency: Int, low: Int, high: Int, steps: Int) {
  require 1 <= low < high < 1 << 32, 1 <= frequency <= 1 << 64
  require low * steps <= frequency <= high * steps

  claim 0 <= (high * steps - frequency) * low <= frequency * (high - low)
  claim 0 < frequency * (high - low) < 1 << 100
}
