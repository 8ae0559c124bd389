fn delays(first_mhz: Int, last_mhz: Int, channels: Int, sweep: Int) -> List<Int> {
  search = Search { sweep: 4096, first_mhz, last_mhz }
  List.filled_by(channels, channel => search.delay(channels, channel, sweep))
}

test delays {
  1, 2, 1, 100      => [0]
  1, 2, 3, 27       => [27, 7, 0]  // The middle channel is at 1.5 MHz.
  2, 1, 3, 27       => [0, 7, 27]
  1, 3, 3, 16       => [16, 2, 0]  // 2.5 and 7.5 go to the even side.
  1, 3, 3, 48       => [48, 8, 0]
  1, 65535, 3, 4096 => [4096, 0, 0]
}

test "the largest numbers fit" {
  search = Search { sweep: 4096, first_mhz: 65534, last_mhz: 65535 }
  expect [0, 32767, 65534].map(channel => search.delay(65535, channel, 4096)) == [4096, 2048, 0]
}
