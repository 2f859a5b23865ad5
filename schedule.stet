// Keeps track of which segments are in each band, and which band ends next.
import ./bands { Tick, is_pending }
import ./slots { SegmentId }

// The bands are in a timer wheel, whose row is the number of trailing zeros in a band's end.
const rows = 61
const row_size = 16

// The last segment is the open one, which takes new items. A cell that's unused has an end of 0.
type Band { end: Tick = 0, segments: List<SegmentId> = [] }

const no_end = (1 << 60) + 1  // Later than any Tick.

pub type Schedule {
  wheel: List<Band>,
  ends: Heap<Tick>,         // The end of each band that's in the wheel.
  first_end: Int = no_end,  // The least of those, since every call that edits asks for it.
  positions: List<u32>,     // Each segment's index in its band's list.
}

pub fn Schedule.new() -> Schedule {
  Schedule { wheel: List.filled(rows * row_size, Band {}), ends: Heap(), positions: [] }
}

// A row's ends are odd multiples of one power of two, and are less than 17 times that power away.
// So at most nine of them are in the future at once, and they never share a cell.
fn cell(end: Tick) -> Int {
  require end > 0

  row = end.trailing_zeros()
  row * row_size + (end >> (row + 1)) % row_size
}

pub proof fn pending_bands_never_share_a_cell(a: Tick, b: Tick, earlier: Tick, now: Tick) {
  require earlier <= now < a, is_pending(a, earlier), is_pending(b, now), a != b
  claim cell(a) != cell(b) by bits
}

fn is_earlier(a: Tick, b: Tick) -> Bool { a < b }

pub fn Schedule.segments(self, end: Tick) -> [SegmentId] {
  band = @wheel[cell(end)]
  if band.end != end and band.end != 0 { panic("two pending bands never share a cell") }
  band.segments
}

pub fn Schedule.open_segment(self, end: Tick) -> SegmentId? { try @segments(end).last() }

// Adds a segment to a band, as its open one.
pub fn Schedule.add(edit self, end: Tick, segment: SegmentId) {
  edit band = @wheel[cell(end)]
  if band.end == 0 {
    band.end = end
    @ends.push(end, is_earlier)
    @first_end = min(@first_end, end)
  }

  @positions.grow_to(Int(segment) + 1, 0)
  @positions[Int(segment)] = u32(band.segments.size)
  band.segments.push(segment)
}

// Makes one of a band's segments its open one.
pub fn Schedule.reopen(edit self, end: Tick, segment: SegmentId) {
  edit segments = @wheel[cell(end)].segments
  last = segments.size - 1
  open = segments[last]
  segments.swap(@positions[Int(segment)], last)
  @positions.swap(Int(segment), Int(open))
}

// Takes a segment out of its band. If another segment was the open one, it stays so.
pub fn Schedule.remove(edit self, end: Tick, segment: SegmentId) {
  open = @open_segment(end) else panic("the segment is in this band")
  @reopen(end, segment)
  @wheel[cell(end)].segments.pop()
  if open != segment { @reopen(end, open) }
}

pub fn Schedule.has_ended_band(self, now: Tick) -> Bool { @first_end <= now }

// Removes the earliest band if it has ended, and returns its segments.
pub fn Schedule.pop_ended(edit self, now: Tick) -> List<SegmentId>? {
  if not @has_ended_band(now) { return none }

  end: Tick = try @ends.pop(is_earlier)
  @first_end = @ends.peek() else no_end
  edit band = @wheel[cell(end)]
  band.end = 0
  band.segments.take()
}

// Returns the ends of the bands that have segments, earliest first.
pub fn Schedule.upcoming_ends(self) -> List<Tick> {
  @ends.unordered().filter(end => not @segments(end).is_empty()).sorted()
}
