// The memory itself: one allocation, divided into equal segments that are filled from the front.
// This file hands out segments, and stores items in them.
part pool_growth, pool_moves, pool_prefetch, pool_terms, proofs/pool

import ./bands { Tick }
import ./growth
import ./segment { Member, Segment, total_footprint }
import ./slots { Block, SegmentId, SlotId, Slots }

// Offsets and segment numbers are stored in 32 bits, and their product has to fit in an Int.
pub type SegmentSize = Int where 1 <= it <= 1 << 31
pub type SegmentCount = Int where 1 <= it <= 1 << 31

// The pool has one more segment than the caller asked for, so that items can move even when it's
// full. Whoever takes the spare one gives another back before the arena's call returns.
fn with_spare(segment_count: SegmentCount) -> Int { segment_count + 1 }

pub type Pool {
  pub readonly segment_size: SegmentSize,
  pub readonly segment_count: SegmentCount,
  memory: List<u8>,
  pub readonly segments: List<Segment> = [],  // Those that have ever been used.
  unused: List<SegmentId> = [],
}
  claim @segments.size <= with_spare(@segment_count)

  // An unused segment is empty, and is listed only once.
  claim every id in @unused { Int(id) < @segments.size and @segments[Int(id)].live == 0 }
  claim @unused.all_distinct(id => id)

  // Each segment's items lie inside it, and inside the memory.
  claim every each in @segments { each.used <= @segment_size }
  claim every index, each in @segments {
    each.used == 0 or index * @segment_size + each.used <= @memory.size
  }

  // A copy of the pool copies all of `memory`, so that has no segment that has never been used.
  claim @memory.size <= @segments.size * @segment_size

pub fn Pool.new(segment_count: SegmentCount, segment_size: SegmentSize) -> Pool {
  var memory = List<u8>()
  memory.reserve_exact(full_size(segment_count, segment_size))
  Pool { segment_size, segment_count, memory }
}

// An empty item takes one byte, so that a segment's size limits the work of moving its items.
pub fn footprint(size: Size) -> Size { max(size, 1) }

pub fn Pool.segment(self, id: SegmentId) -> read Segment { @segments[Int(id)] }

pub fn Pool.free_segments(self) -> Int { @segment_count - @segments.size + @unused.size }

// Whether the bytes fit at the segment's end.
pub fn Pool.can_reserve(self, id: SegmentId, bytes: Size) -> Bool {
  @segment(id).used + bytes <= @segment_size
}

// Whether the bytes would fit once the segment's holes were squeezed out.
pub fn Pool.can_hold(self, id: SegmentId, bytes: Size) -> Bool {
  @segment(id).live + bytes <= @segment_size
}

// Whether an item could have this size where it is. Only a segment's last block can grow.
pub fn Pool.can_resize(self, id: SegmentId, block: Block, size: Size) -> Bool {
  offset = block.address - @start(id)
  is_last = offset + footprint(block.size) == @segment(id).used
  size <= if is_last { @segment_size - offset } else { footprint(block.size) }
}

pub fn Pool.is_empty(self, id: SegmentId) -> Bool { @segment(id).live == 0 }

pub fn Pool.is_sparse(self, id: SegmentId) -> Bool { 2 * Int(@segment(id).live) < @segment_size }

pub fn Pool.can_merge(self, a: SegmentId, b: SegmentId) -> Bool {
  a != b and @segment(a).band_end == @segment(b).band_end and @can_hold(b, @segment(a).live)
}

fn Pool.start(self, id: SegmentId) -> Size { Int(id) * @segment_size }

pub fn Pool.segment_of(self, block: Block) -> SegmentId {
  claim result == segment_at(block.address, @segment_size)

  SegmentId(u32(block.address / @segment_size))
}

pub fn Pool.bytes(self, block: Block) -> edit [u8] {
  @memory[block.address..block.address + block.size]
}

// Takes an unused segment for a band.
pub fn Pool.acquire(edit self, band_end: Tick) -> SegmentId {
  claim (old self).due(result) is none and @due(result) == band_end
  claim @keeps_other_segments(old self, result)
  claim @keeps_used_bytes(old self)

  id = @unused.pop() else @add_segment()
  @segments[Int(id)] = Segment.new(band_end)
  id
}

// Makes a segment unused. It keeps its arrivals until it's acquired again, since giving back the
// memory of a long list takes longer than that of a short one.
pub fn Pool.release(edit self, id: SegmentId, slots: ProofOnly<Slots>, now: Tick) {
  require @is_empty(id) or @segment(id).band_end <= now
  proved require @due(id) is not none

  // A segment is reclaimed only when all its items are freed or expired.
  proved require every slot: SlotId {
    if slots.has_item(slot, now) { @home(slot, slots) != id }
  }

  claim @due(id) is none and @keeps_other_segments(old self, id)
  claim @free_segments() == (old self).free_segments() + 1

  @unused.push(id)
  @segments[Int(id)].drop_items()
}

// Stores a new item's bytes at the end of a segment.
pub inline fn Pool.store(edit self, id: SegmentId, slot: SlotId, bytes: [u8]) -> Block {
  proved require @due(id) is not none, @can_reserve(id, footprint(bytes.size))
  claim result.size == bytes.size and @has_reserved(old self, id, slot, result)
  claim identical(bytes_at(@memory, result.address, result.size), bytes)
  claim @keeps_bytes_outside(old self, id, (old self).used(id), @used(id))

  block = @reserve_block(id, slot, bytes.size)
  @bytes(block).copy_from(bytes)
  block
}

// Stores a copy of the block `front`, followed by these bytes, at the end of a segment.
pub inline fn Pool.store_joined(
  edit self,
  id: SegmentId,
  slot: SlotId,
  front: Block,
  bytes: [u8],
) -> Block {
  proved require @due(id) is not none, @can_reserve(id, footprint(front.size + bytes.size))
  proved require @is_in_memory(front.address, front.size)
  claim result.size == front.size + bytes.size and @has_reserved(old self, id, slot, result)
  claim identical(@bytes_of(result), (old self).bytes_of(front) + bytes)
  claim @keeps_bytes_outside(old self, id, (old self).used(id), @used(id))
  claim @keeps_other_counts(old self, id, id)
  claim @segment(id).live == (old self).segment(id).live + footprint(result.size)

  block = @reserve_block(id, slot, front.size + bytes.size)
  @prefetch_range(block.address, block.size)
  @memory.copy_items(front.address, block.address, front.size)
  @bytes(block)[front.size..].copy_from(bytes)

  // The next save is likely to go here.
  @prefetch_range(block.address + block.size, block.size / 2)
  block
}

// Writes these bytes after the first `kept` of an item's, in place of the rest, and returns its
// resized block.
pub inline fn Pool.rewrite(
  edit self,
  id: SegmentId,
  slot: SlotId,
  block: Block,
  kept: Size,
  bytes: [u8],
) -> Block {
  spec offset = offset_at(block.address, old @segment_size)

  proved require @has_block(id, slot, block), kept <= block.size
  proved require @can_resize(id, block, kept + bytes.size)
  claim result.size == kept + bytes.size and @has_block(id, slot, result)
  claim result.address == block.address
  claim identical(@bytes_of(result), (old self).bytes_of(block).first_items(kept) + bytes)
  claim @keeps_other_members(old self, id, slot)
  claim @keeps_bytes_outside(old self, id, offset, offset + result.size)

  proof address_is_in_segment(block.address, id, @segment_size)
  resized = Block { address: block.address, size: u32(kept + bytes.size) }
  if resized.size > block.size { @reach(resized.address + resized.size) }
  @segments[Int(id)].resize(slot, footprint(block.size), footprint(resized.size))
  @prefetch_range(block.address + kept, bytes.size)
  @bytes(resized)[kept..].copy_from(bytes)
  resized
}

// Reserves a block at the end of a segment. The caller has to fill it.
fn Pool.reserve_block(edit self, id: SegmentId, slot: SlotId, size: Size) -> Block {
  // Callers prove that the block fits, but only a plain `require` lets the compiler drop guards.
  // This one test takes the place of two in `add_member`.
  require @can_reserve(id, footprint(size))
  proved require @due(id) is not none, @can_reserve(id, footprint(size))
  claim result.address == Int(id) * @segment_size + (old self).used(id)
  claim result.size == size and @has_reserved(old self, id, slot, result)

  address = @start(id) + @segment(id).used
  @reach(address + footprint(size))
  @segments[Int(id)].add_member(slot, footprint(size))
  Block { address, size: u32(size) }
}

// Takes an item out of its segment, which leaves a hole where its bytes were.
pub fn Pool.remove(edit self, id: SegmentId, slot: SlotId, size: Size) {
  proved require @member(id, slot)?.footprint == footprint(size)
  claim @due(id) is not none and @keeps_other_members(old self, id, slot)
  claim @segment(id).live == (old self).segment(id).live - footprint(size)
  claim @keeps_other_counts(old self, id, id)

  @segments[Int(id)].remove(slot, footprint(size))
}
