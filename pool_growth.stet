// Grows the pool's memory. Its whole capacity is reserved, but the list only reaches as far as
// items have been stored, so that an arena or a copy with little in it costs little.
part of pool

const page = 4096
const huge_page = 2 << 20

// Moving a byte copies it out and then into new memory, which takes far longer than zeroing one.
// This is an estimate of how many times as long.
const move_cost = 16

// The memory's size once every segment has been filled.
fn full_size(segment_count: SegmentCount, segment_size: SegmentSize) -> Int {
  with_spare(segment_count) * segment_size
}

// Adds a segment that has never been used.
fn Pool.add_segment(edit self) -> SegmentId {
  claim @keeps_used_bytes(old self)

  total = with_spare(@segment_count)
  if @segments.size == total { panic("the caller checked that a segment is free") }
  if @should_skip_gap() { @skip_gap() }

  likely_count = min(total, growth.likely_size(full_size(@segment_count, @segment_size)))
  growth.push(edit @segments, Segment.new(band_end: 0), likely_count)
  SegmentId(u32(@segments.size - 1))
}

// The gap is the rest of the last segment, past the memory's end. It may never be used, but growing
// up to a new segment would zero all of it. Skipping it moves every byte that's in use instead, so
// that's only done if it's no slower, and if the gap is large enough to save a huge page.
fn Pool.should_skip_gap(self) -> Bool {
  gap = @segments.size * @segment_size - @memory.size

  // Each segment counts for a page more, since moving even one of its bytes touches a whole page.
  gap > huge_page and move_cost * @segments.sum(each => Int(each.used) + page) < gap
}

// Makes the memory reach the end of the last segment, and touches only the parts that are used. A
// list that starts as zeros costs nothing until it's touched, so those parts are moved to one.
fn Pool.skip_gap(edit self) {
  claim @keeps_used_bytes(old self)

  parts = List.filled_by(@segments.size, index => {
    start = index * @segment_size
    @memory[start..start + @segments[index].used].list()
  })

  // The old list is dropped first, so that the arena's size is never asked for twice over.
  @memory = []
  @memory = List.filled(full_size(@segment_count, @segment_size), u8(0))
  @memory.truncate(@segments.size * @segment_size)
  for index, bytes in parts {
    invariant @memory.size == @segments.size * @segment_size
    invariant every address in 0..min(index * @segment_size, old @memory.size) {
      if @is_used(address, 1) { @memory[address] == (old @memory)[address] }
    }

    start = index * @segment_size
    @memory[start..start + bytes.size].copy_from(bytes)
  }
}

// Makes the memory reach at least this far.
inline fn Pool.reach(edit self, end: Size) {
  proved require end <= @segments.size * @segment_size

  if end > @memory.size { @grow_memory(end) }
}

// Grows to the end of a page, so that few allocations have to.
fn Pool.grow_memory(edit self, end: Size) {
  proved require @memory.size < end <= @segments.size * @segment_size
  claim end <= @memory.size

  // A copy of the pool starts with no spare capacity.
  @memory.reserve_exact(full_size(@segment_count, @segment_size) - @memory.size)
  @memory.grow_to(min(end.round_up(page), @segments.size * @segment_size), 0)
}
