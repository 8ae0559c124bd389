// Makes up a night's recording, for trying the reducer without a telescope.
import file_changes
import io
import random
import system { Disk }
import ./drafts
import ./recording { Recording, encode_frame, frames_offset }
import ./search { Search }

pub const calibrator_millikelvin = 20_000
const sky_millikelvin = 30_000

const noise_percent = 5
const samples_per_spike = 1000
const burst_period = 5000
const burst_frames = 3

// With a search, each burst sweeps down its band in its longest sweep.
pub fn save(path: Path, recording: Recording, search: Search?) {
  // It only writes to a draft, which can only take a name that's free at that moment.
  claim never uses files except [
    files.read,
    Disk.open_to_change,
    Disk.draft,
    Disk.publish,
    Disk.unlink,
    file_changes.write_from,
    file_changes.Writer.add,
    io.File.sync,
    io.sync_parent,
  ]

  claim before Disk.draft(_, _, overwrite, _) { overwrite is :nothing }

  delays = List.filled_by(recording.channels, channel => {
    if search is some(band) { band.delay(recording.channels, channel, band.sweep) } else { 0 }
  })

  var rng = random.new(recording.id), header = recording.encode()
  header.grow_to(frames_offset, 0)
  drafts.save_new_with(path, out => {
    out.add(header)
    for frame in 0..recording.frames {
      out.add(encode_frame(frame, spectrum(recording, frame, delays, edit rng)))
    }
  })
}

fn spectrum(recording: Recording, frame: Int, delays: [Int], edit rng: random.Rng) -> List<u16> {
  // The receiver's gain differs from channel to channel, and rises by a fifth through the night.
  drift_per_mille = 1000 + 200 * frame / recording.frames
  is_calibration = recording.is_calibration(frame)
  age = burst_age(frame)
  List.filled_by(recording.channels, channel => {
    gain = (4000 + 40 * (channel % 64)) * drift_per_mille / 1000
    millikelvin = if is_calibration {
      calibrator_millikelvin
    } else {
      sky(is_burst(age, delays[channel]), edit rng)
    }

    u16(gain * millikelvin / calibrator_millikelvin)
  })
}

fn sky(is_bright: Bool, edit rng: random.Rng) -> Int {
  noise = sky_millikelvin * noise_percent / 100
  level = sky_millikelvin - noise + rng.below(2 * noise + 1)
  if rng.below(samples_per_spike) == 0 { return 4 * level }
  if is_bright { 2 * level } else { level }
}

// The frames since the latest burst began, which are negative before the first. No sweep lasts as
// long as the period, so no earlier burst matters.
fn burst_age(frame: Int) -> Int { (frame - burst_period / 2) % burst_period }

fn is_burst(age: Int, delay: Int) -> Bool { delay <= age < delay + burst_frames }
