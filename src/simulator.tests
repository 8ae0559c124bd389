fn has_burst(frame: Int, delay: Int) -> Bool { is_burst(burst_age(frame), delay) }

test has_burst {
  2499, 0    => false
  2500, 0    => true
  2502, 0    => true
  2503, 0    => false
  7500, 0    => true
  6598, 4096 => true
  96, 4096   => false  // A delay doesn't bring in a burst from before the recording.
  1596, 4096 => false
}
