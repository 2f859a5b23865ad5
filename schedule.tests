import ./bands { band_end }

fn ids(numbers: [u32]) -> List<SegmentId> { numbers.map(number => SegmentId(number)) }

test "bands come out in order, and only once they have ended" {
  var schedule = Schedule.new()
  schedule.add(16, SegmentId(0))
  schedule.add(12, SegmentId(1))
  schedule.add(16, SegmentId(2))
  expect schedule.pop_ended(11) is none
  expect schedule.pop_ended(16) == ids([1])
  expect schedule.pop_ended(16) == ids([0, 2])
  expect schedule.pop_ended(99) is none
}

test "removing another segment leaves the open one open" {
  var schedule = Schedule.new()
  for id in ids([0, 1, 2, 3]) { schedule.add(8, id) }
  schedule.reopen(8, SegmentId(1))

  removed = each(ids([0, 2, 3]))
  schedule.remove(8, removed)
  expect schedule.open_segment(8) == SegmentId(1)
  expect schedule.segments(8).size == 3 and not schedule.segments(8).has(removed)
}

test "pending bands never share a cell" (start: Tick) {
  var ends = Map<Int, Tick>()
  for shift in 0..56 {
    for steps in 1..=32 {
      deadline = Tick.of(start + (steps << shift)) else continue
      end = band_end(deadline, start)
      expect ends.get_or_insert(cell(end), end) == end
    }
  }
}
