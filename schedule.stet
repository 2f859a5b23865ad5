// Keeps track of which segments are in each band, and which band ends next.
part proofs/schedule

import ./bands { Tick, is_pending }
import ./slots { SegmentId }

// The bands are in a timer wheel, whose row is the number of trailing zeros in a band's end.
const rows = 61
const row_size = 16

// The last segment is the open one, which takes new items. A cell that's unused has an end of 0.
type Band { end: Tick = 0, segments: List<SegmentId> = [] }

const no_end = (1 << 60) + 1  // Later than any Tick.

pub type Schedule {
  wheel: List<Band>,
  ends: Heap<Tick>,         // The end of each band that's in the wheel.
  first_end: Int = no_end,  // The least of those, since every call that edits asks for it.
  positions: List<u32>,     // Each segment's index in its band's list.

  // The end of each segment's band. The methods' claims are written in terms of this.
  pub readonly due: ProofOnly<SpecMap<SegmentId, Tick>> = proof_only(SpecMap<SegmentId, Tick>()),
}
  // A band lists just the segments that are due at its end, each once.
  claim every band in @wheel {
    every id in band.segments { @due.get(id) == band.end }
  }

  claim every band in @wheel {
    every position, id in band.segments { @position(id) == position }
  }

  claim every id: SegmentId {
    if @due.get(id) is some(end) { @lists(end, id) }
  }

  // The heap has just the ends of the bands that are in the wheel, each once.
  claim every index, band in @wheel {
    band.end == 0 or (cell_of(band.end) == index and @ends.items().has(band.end))
  }

  claim every end in @ends.items() { @has_band(end) }
  claim every end: Tick { @ends.items().count_of(end) <= 1 }
  claim is_heap(@ends.items(), is_earlier)
  claim @first_end == (@ends.items().first() else no_end)

pub fn Schedule.new() -> Schedule {
  claim result.due.is_empty()

  Schedule { wheel: List.filled(rows * row_size, Band {}), ends: Heap(), positions: [] }
}

// A row's ends are odd multiples of one power of two, and are less than 17 times that power away.
// So at most nine of them are in the future at once, and they never share a cell.
fn cell(end: Tick) -> Int {
  require end > 0

  row = end.trailing_zeros()
  row * row_size + (end >> (row + 1)) % row_size
}

pub proof fn pending_bands_never_share_a_cell(a: Tick, b: Tick, earlier: Tick, now: Tick) {
  require earlier <= now < a, is_pending(a, earlier), is_pending(b, now), a != b
  claim cell(a) != cell(b) by bits
}

fn is_earlier(a: Tick, b: Tick) -> Bool { a < b }

pub fn Schedule.segments(self, end: Tick) -> [SegmentId] {
  claim result == @listed(end) and @has_cell_for(end)

  band = @wheel[cell(end)]
  if band.end != end and band.end != 0 { panic("two pending bands never share a cell") }
  band.segments
}

pub fn Schedule.open_segment(self, end: Tick) -> SegmentId? {
  claim if result is some(id) { @due.get(id) == end }
  claim result == @listed(end).last()
  claim @has_cell_for(end)

  try @segments(end).last()
}

// Adds a segment to a band, as its open one.
pub fn Schedule.add(edit self, end: Tick, segment: SegmentId) {
  proved require @has_cell_for(end) and not @due.has(segment)
  claim identical(@due, (old @due).with_entry(segment, end))

  prove every band in @wheel {
    every id in band.segments { id != segment }
  }

  @due = proof_only(@due.with_entry(segment, end))
  edit band = @wheel[cell(end)]
  if band.end == 0 {
    band.end = end
    @ends.push(end, is_earlier)
    @first_end = min(@first_end, end)
  }

  @positions.grow_to(Int(segment) + 1, 0)
  @positions[Int(segment)] = u32(band.segments.size)
  band.segments.push(segment)
}

// Makes one of a band's segments its open one.
pub fn Schedule.reopen(edit self, end: Tick, segment: SegmentId) {
  proved require @due.get(segment) == end
  claim identical(@due, old @due) and @listed(end).last() == segment

  prove @lists(end, segment)

  edit segments = @wheel[cell(end)].segments
  last = segments.size - 1
  open = segments[last]
  segments.swap(@positions[Int(segment)], last)
  @positions.swap(Int(segment), Int(open))
}

// Takes a segment out of its band. If another segment was the open one, it stays so.
pub fn Schedule.remove(edit self, end: Tick, segment: SegmentId) {
  proved require @due.get(segment) == end
  claim identical(@due, (old @due).without(segment))

  open = @open_segment(end) else panic("the segment is in this band")
  @reopen(end, segment)
  @wheel[cell(end)].segments.pop()
  @due = proof_only(@due.without(segment))
  if open != segment { @reopen(end, open) }
}

pub fn Schedule.has_ended_band(self, now: Tick) -> Bool {
  claim result or every _, end in @due { now < end }

  @first_end <= now
}

// Removes the earliest band if it has ended, and returns its segments.
pub fn Schedule.pop_ended(edit self, now: Tick) -> List<SegmentId>? {
  claim if result is some(ended) {
    ended.all_distinct(id => id)
      and (every id in ended { (old @due).get(id) is some(end) and end <= now })
      and every id: SegmentId {
        @due.get(id) == if ended.has(id) { none } else { (old @due).get(id) }
      }
  } else {
    identical(self, old self) and every _, end in @due { now < end }
  }

  claim if result is some(ended) {
    every time: Tick {
      if now <= time { @count_due(time) == (old self).count_due(time) - ended.size }
    }
  }

  if not @has_ended_band(now) { return none }

  end: Tick = try @ends.pop(is_earlier)
  prove not @ends.items().has(end)
  prove every other in @ends.items() {
    (old self).has_band(other) and cell_of(other) != cell_of(end)
  }

  @first_end = @ends.peek() else no_end
  @due = proof_only(@due.filter((_, other) => other != end))
  prove every id: SegmentId {
    @due.get(id) == if (old @due).get(id) == end { none } else { (old @due).get(id) }
  }

  edit band = @wheel[cell(end)]
  band.end = 0
  ended = band.segments.take()
  proof popping_subtracts_one_band(old self, @ends.items(), @wheel, end)
  ended
}

// Returns the ends of the bands that have segments, earliest first.
pub fn Schedule.upcoming_ends(self) -> List<Tick> {
  claim every i, end in result {
    every j in 0..i { result[j] < end }
  }

  claim every end in result { @listed(end).size > 0 }
  claim every time: Tick {
    result.sum(end => @size_if_due(end, time)) == @count_due(time)
  }

  var ends = List<Tick>()
  for done, end in @ends.unordered() {
    invariant ends == @ends.items()[..done].filter(each => @listed(each).size > 0)

    if not @segments(end).is_empty() { ends.push(end) }
  }

  prove every end: Tick { ends.count_of(end) <= 1 }
  prove every time: Tick { ends.sum(end => @size_if_due(end, time)) == @count_due(time) }
  ends.sort()
  prove every end: Tick { ends.count_of(end) <= 1 }
  ends
}

// No proof here depends on which cell an end has.
spec fn cell_of(end: Tick) -> Int {
  opaque

  if end > 0 { cell(end) } else { 0 }
}

spec fn Schedule.position(self, id: SegmentId) -> Int { @positions.get(Int(id)) else -1 }

spec fn Schedule.has_band(self, end: Tick) -> Bool {
  end > 0 and @wheel.get(cell_of(end))?.end == end
}

// No other band is in the cell that this one needs.
pub spec fn Schedule.has_cell_for(self, end: Tick) -> Bool {
  @has_band(end) or @wheel.get(cell_of(end))?.end == 0
}

pub spec fn Schedule.listed(self, end: Tick) -> [SegmentId] {
  if @has_band(end) { @wheel[cell_of(end)].segments } else { [] }
}

spec fn Schedule.lists(self, end: Tick, id: SegmentId) -> Bool {
  @has_band(end) and @wheel[cell_of(end)].segments.get(@position(id)) == id
}

// How many segments are due at or before this time.
pub spec fn Schedule.count_due(self, time: Tick) -> Int { total_due(@ends.items(), @wheel, time) }

spec fn total_due(ends: [Tick], wheel: [Band], time: Tick) -> Int {
  opaque

  ends.sum(end => due_size(wheel, end, time))
}

pub spec fn Schedule.size_if_due(self, end: Tick, time: Tick) -> Int { due_size(@wheel, end, time) }

spec fn due_size(wheel: [Band], end: Tick, time: Tick) -> Int {
  band = wheel.get(cell_of(end)) else return 0
  if 0 < end <= time and band.end == end { band.segments.size } else { 0 }
}
