// What README.md says is computed, for the claims. It's all in terms of the raw file's bytes as
// they were recorded, and calls none of the code that it judges.
import ./recipe { Recipe }
import ./recording { Recording }

pub spec fn frame_offset(recording: Recording, frame: Int) -> Int {
  12288 + frame * (12 + 2 * recording.channels)
}

pub spec fn power(recording: Recording, raw: [u8], frame: Int, channel: Int) -> u16 {
  opaque

  offset = frame_offset(recording, frame) + 8 + 2 * channel
  if 0 <= offset <= raw.size - 2 { u16(Int(raw[offset]) + 256 * Int(raw[offset + 1])) } else { 0 }
}

pub spec fn is_neighbor(recording: Recording, frame: Int, other: Int) -> Bool {
  other != frame and other % recording.period != 0
}

pub spec fn stands_out(recipe: Recipe, sample: Int, neighbor: Int) -> Bool {
  100 * sample > (100 + recipe.threshold) * neighbor
}

pub spec fn is_rejected(
  recording: Recording,
  recipe: Recipe,
  raw: [u8],
  frame: Int,
  channel: Int,
) -> Bool {
  opaque

  nearby = range_list(
    max(frame - recipe.neighbors, 0),
    min(frame + recipe.neighbors + 1, recording.frames),
  )
  neighbors = nearby.count(other => is_neighbor(recording, frame, other))
  quieter = nearby.count(
    other => is_neighbor(recording, frame, other)
      and stands_out(
        recipe,
        power(recording, raw, frame, channel),
        power(recording, raw, other, channel),
      )
  )
  neighbors > 0 and 2 * quieter >= neighbors
}

pub spec fn is_burst(recording: Recording, recipe: Recipe, raw: [u8], frame: Int) -> Bool {
  opaque

  rejected = range_list(0, recording.channels)
    .count(channel => is_rejected(recording, recipe, raw, frame, channel))
  frame % recording.period != 0 and 100 * rejected >= recipe.burst * recording.channels
}
