test "deadlines that are apart when near share a band when far" {
  expect band_end(1001, 990) == 1001 and band_end(1010, 990) == 1010
  expect band_end(1001, 900) == 1008 and band_end(1010, 900) == 1016
  expect band_end(1001, 0) == 1024 and band_end(1010, 0) == 1024
}

test "each doubling of the lifetime has eight bands" {
  shortest = 1 << each(3..12)
  var ends = Set<Int>()
  for deadline in shortest + 1..=2 * shortest { ends.add(band_end(deadline, 0)) }
  expect ends.size == 8
}

test "the last possible deadline has a band" {
  last = to_tick(MonotonicTime.distant_future())
  expect to_time(band_end(last, each(0, 12_345, last - 1))) == MonotonicTime.distant_future()
}
