// Lemmas about how many segments are due, for the forecast's claims.
part of schedule

pub proof fn nothing_is_due_yet(schedule: Schedule, now: Tick) {
  require every id: SegmentId {
    if schedule.due.get(id) is some(end) { now < end }
  }

  claim schedule.count_due(now) == 0

  prove every end in schedule.ends.items() {
    if schedule.listed(end).first() is some(id) { schedule.due.get(id) == end }
  }
}

pub proof fn only_earlier_bands_are_due(schedule: Schedule, ends: [Tick], last: Int) {
  require 0 <= last < ends.size,
    every i, end in ends {
      every j in 0..i { ends[j] < end }
    }

  claim ends.sum(end => schedule.size_if_due(end, ends[last]))
    == ends[..last + 1].sum(end => schedule.listed(end).size)

  prove every i, end in ends { (end <= ends[last]) == (i <= last) }

  sum_same(
    ends[..last + 1],
    end => schedule.size_if_due(end, ends[last]),
    end => schedule.listed(end).size,
  )
}

pub proof fn more_is_due_later(schedule: Schedule, earlier: Tick, later: Tick) {
  require earlier <= later
  claim 0 <= schedule.count_due(earlier) <= schedule.count_due(later)
}

proof fn popping_subtracts_one_band(before: Schedule, ends: [Tick], wheel: [Band], popped: Tick) {
  require is_permutation(ends + [popped], before.ends.items())
  require every end in ends {
    identical(wheel.get(cell_of(end)), before.wheel.get(cell_of(end)))
  }

  claim every time: Tick {
    total_due(ends, wheel, time) == before.count_due(time) - before.size_if_due(popped, time)
  } by {
    sum_same(ends, end => due_size(wheel, end, time), end => due_size(before.wheel, end, time))
  }
}
