// The memory itself: one allocation, divided into equal segments that are filled from the front.
// Its whole capacity is reserved, but the list only reaches as far as items have been stored.
part pool_terms, proofs/pool

import ./bands { Tick }
import ./growth
import ./segment { Member, Segment, total_footprint }
import ./slots { Block, SegmentId, SlotId, Slots }

// Offsets and segment numbers are stored in 32 bits, and their product has to fit in an Int.
pub type SegmentSize = Int where 1 <= it <= 1 << 31
pub type SegmentCount = Int where 1 <= it <= 1 << 31

// One more segment than the caller asked for, so that items can move even when the pool is full.
// Whoever takes it gives another back before the arena's call returns.
const spare_segments = 1

const page = 4096
const huge_page = 2 << 20

const cache_line = 64
const prefetch_distance = 8  // A merge fetches each item this many turns before it copies it.
const prefetch_limit = 4096  // The processor keeps ahead of a longer copy by itself.

pub type Pool {
  pub readonly segment_size: SegmentSize,
  pub readonly segment_count: SegmentCount,
  memory: List<u8>,
  pub readonly segments: List<Segment> = [],  // Those that have ever been used.
  unused: List<SegmentId> = [],
}
  claim @segments.size <= @segment_count + spare_segments

  // An unused segment is empty, and is listed only once.
  claim every id in @unused { Int(id) < @segments.size and @segments[Int(id)].live == 0 }
  claim @unused.all_distinct(id => id)

  // Each segment's items lie inside it, and inside the memory.
  claim every each in @segments { each.used <= @segment_size }
  claim every index, each in @segments {
    each.used == 0 or index * @segment_size + each.used <= @memory.size
  }

  // A copy of the pool copies all of `memory`, so that has no segment that has never been used.
  claim @memory.size <= @segments.size * @segment_size

pub fn Pool.new(segment_count: SegmentCount, segment_size: SegmentSize) -> Pool {
  var memory = List<u8>()
  memory.reserve_exact((segment_count + spare_segments) * segment_size)
  Pool { segment_size, segment_count, memory }
}

// An empty item takes one byte, so that a segment's size limits the work of moving its items.
pub fn footprint(size: Size) -> Size { max(size, 1) }

pub fn Pool.segment(self, id: SegmentId) -> read Segment { @segments[Int(id)] }

pub fn Pool.free_segments(self) -> Int { @segment_count - @segments.size + @unused.size }

pub fn Pool.can_append(self, id: SegmentId, bytes: Size) -> Bool {
  @segment(id).used + bytes <= @segment_size
}

// Whether the bytes would fit once the segment's holes were squeezed out.
pub fn Pool.can_hold(self, id: SegmentId, bytes: Size) -> Bool {
  @segment(id).live + bytes <= @segment_size
}

// Whether an item could have this size where it is. Only a segment's last block can grow.
pub fn Pool.can_resize(self, id: SegmentId, block: Block, size: Size) -> Bool {
  offset = block.address - @start(id)
  is_last = offset + footprint(block.size) == @segment(id).used
  size <= if is_last { @segment_size - offset } else { footprint(block.size) }
}

pub fn Pool.is_empty(self, id: SegmentId) -> Bool { @segment(id).live == 0 }

pub fn Pool.is_sparse(self, id: SegmentId) -> Bool { 2 * Int(@segment(id).live) < @segment_size }

pub fn Pool.can_merge(self, a: SegmentId, b: SegmentId) -> Bool {
  a != b and @segment(a).band_end == @segment(b).band_end and @can_hold(b, @segment(a).live)
}

fn Pool.start(self, id: SegmentId) -> Size { Int(id) * @segment_size }

pub fn Pool.segment_of(self, block: Block) -> SegmentId {
  claim result == segment_at(block.address, @segment_size)

  SegmentId(u32(block.address / @segment_size))
}

pub fn Pool.bytes(self, block: Block) -> edit [u8] {
  @memory[block.address..block.address + block.size]
}

// Takes an unused segment for a band.
pub fn Pool.acquire(edit self, band_end: Tick) -> SegmentId {
  claim (old self).due(result) is none and @due(result) == band_end
  claim @keeps_other_segments(old self, result)
  claim @keeps_used_bytes(old self)

  id = @unused.pop() else @add_segment()
  @segments[Int(id)] = Segment.new(band_end)
  id
}

fn Pool.add_segment(edit self) -> SegmentId {
  claim @keeps_used_bytes(old self)

  total = @segment_count + spare_segments
  if @segments.size == total { panic("the caller checked that a segment is free") }

  // Growing up to the new segment would touch all the rest of the last one, which may stay unused.
  // Skipping that moves every byte that's in use, which takes far longer than zeroing one.
  gap = @segments.size * @segment_size - @memory.size
  if gap > huge_page and 16 * @segments.sum(each => Int(each.used) + page) < gap { @skip_gap() }

  likely_count = min(total, growth.likely_size(total * @segment_size))
  growth.push(edit @segments, Segment.new(band_end: 0), likely_count)
  SegmentId(u32(@segments.size - 1))
}

// Makes the memory reach the end of the last segment, and touches only the parts that are used. A
// list that starts as zeros costs nothing until it's touched, so those parts are moved to one.
fn Pool.skip_gap(edit self) {
  claim @keeps_used_bytes(old self)

  parts = List.filled_by(@segments.size, index => {
    start = index * @segment_size
    @memory[start..start + @segments[index].used].list()
  })

  // The old list is dropped first, so that the arena's size is never asked for twice over.
  @memory = []
  @memory = List.filled((@segment_count + spare_segments) * @segment_size, u8(0))
  @memory.truncate(@segments.size * @segment_size)
  for index, bytes in parts {
    invariant @memory.size == @segments.size * @segment_size
    invariant every address in 0..min(index * @segment_size, old @memory.size) {
      if @is_used(address, 1) { @memory[address] == (old @memory)[address] }
    }

    start = index * @segment_size
    @memory[start..start + bytes.size].copy_from(bytes)
  }
}

// Makes a segment unused. It keeps its arrivals until it's acquired again, since giving back the
// memory of a long list takes longer than that of a short one.
pub fn Pool.release(edit self, id: SegmentId, slots: ProofOnly<Slots>, now: Tick) {
  require @is_empty(id) or @segment(id).band_end <= now
  proved require @due(id) is not none

  // A segment is reclaimed only when all its items are freed or expired.
  proved require every slot: SlotId {
    if slots.has_item(slot, now) { @home(slot, slots) != id }
  }

  claim @due(id) is none and @keeps_other_segments(old self, id)
  claim @free_segments() == (old self).free_segments() + 1

  @unused.push(id)
  @segments[Int(id)].drop_items()
}

// Stores a new item's bytes at the end of a segment.
pub inline fn Pool.store(edit self, id: SegmentId, slot: SlotId, bytes: [u8]) -> Block {
  proved require @due(id) is not none, @can_append(id, footprint(bytes.size))
  claim result.size == bytes.size and @has_appended(old self, id, slot, result)
  claim identical(bytes_at(@memory, result.address, result.size), bytes)
  claim @keeps_bytes_outside(old self, id, (old self).used(id), @used(id))

  block = @append(id, slot, bytes.size)
  @bytes(block).copy_from(bytes)
  block
}

// Stores a copy of the block `front`, followed by these bytes, at the end of a segment.
pub inline fn Pool.store_joined(
  edit self,
  id: SegmentId,
  slot: SlotId,
  front: Block,
  bytes: [u8],
) -> Block {
  proved require @due(id) is not none, @can_append(id, footprint(front.size + bytes.size))
  proved require @reaches(front)
  claim result.size == front.size + bytes.size and @has_appended(old self, id, slot, result)
  claim identical(@bytes_of(result), (old self).bytes_of(front) + bytes)
  claim @keeps_bytes_outside(old self, id, (old self).used(id), @used(id))
  claim @keeps_other_counts(old self, id, id)
  claim @segment(id).live == (old self).segment(id).live + footprint(result.size)

  block = @append(id, slot, front.size + bytes.size)
  @prefetch_range(block.address, block.size)
  @memory.copy_items(front.address, block.address, front.size)
  @bytes(block)[front.size..].copy_from(bytes)

  // The next save is likely to go here.
  @prefetch_range(block.address + block.size, block.size / 2)
  block
}

// Writes these bytes after the first `kept` of an item's, in place of the rest, and returns its
// resized block.
pub inline fn Pool.rewrite(
  edit self,
  id: SegmentId,
  slot: SlotId,
  block: Block,
  kept: Size,
  bytes: [u8],
) -> Block {
  spec offset = offset_at(block.address, old @segment_size)

  proved require @has_block(id, slot, block), kept <= block.size
  proved require @can_resize(id, block, kept + bytes.size)
  claim result.size == kept + bytes.size and @has_block(id, slot, result)
  claim result.address == block.address
  claim identical(@bytes_of(result), (old self).bytes_of(block).first_items(kept) + bytes)
  claim @keeps_other_members(old self, id, slot)
  claim @keeps_bytes_outside(old self, id, offset, offset + result.size)

  proof address_is_in_segment(block.address, id, @segment_size)
  resized = Block { address: block.address, size: u32(kept + bytes.size) }
  if resized.size > block.size { @reach(resized.address + resized.size) }
  @segments[Int(id)].resize(slot, footprint(block.size), footprint(resized.size))
  @prefetch_range(block.address + kept, bytes.size)
  @bytes(resized)[kept..].copy_from(bytes)
  resized
}

// Reserves a block at the end of a segment. The caller has to fill it.
fn Pool.append(edit self, id: SegmentId, slot: SlotId, size: Size) -> Block {
  require @can_append(id, footprint(size))
  proved require @due(id) is not none, @can_append(id, footprint(size))
  claim result.address == Int(id) * @segment_size + (old self).used(id)
  claim result.size == size and @has_appended(old self, id, slot, result)

  address = @start(id) + @segment(id).used
  @reach(address + footprint(size))
  @segments[Int(id)].append(slot, footprint(size))
  Block { address, size: u32(size) }
}

// Makes the memory reach at least this far.
inline fn Pool.reach(edit self, end: Size) {
  proved require end <= @segments.size * @segment_size

  if end > @memory.size { @grow_memory(end) }
}

// Grows to the end of a page, so that few allocations have to.
fn Pool.grow_memory(edit self, end: Size) {
  proved require @memory.size < end <= @segments.size * @segment_size
  claim end <= @memory.size

  // A copy of the pool starts with no spare capacity.
  @memory.reserve_exact((@segment_count + spare_segments) * @segment_size - @memory.size)
  @memory.grow_to(min(end.round_up(page), @segments.size * @segment_size), 0)
}

// Takes an item out of its segment, which leaves a hole where its bytes were.
pub fn Pool.remove(edit self, id: SegmentId, slot: SlotId, size: Size) {
  proved require @member(id, slot)?.footprint == footprint(size)
  claim @due(id) is not none and @keeps_other_members(old self, id, slot)
  claim @segment(id).live == (old self).segment(id).live - footprint(size)
  claim @keeps_other_counts(old self, id, id)

  @segments[Int(id)].remove(slot, footprint(size))
}

// Moves one segment's items to the end of another, which leaves it empty. Items that have expired
// are dropped instead of being copied.
pub fn Pool.merge(edit self, source: SegmentId, target: SegmentId, edit slots: Slots, now: Tick) {
  require @can_merge(source, target), @can_append(target, @segment(source).live)
  proved require @holds_all(slots, now), @due(target) is not none
  proved require @due(source) is not none,
    @can_merge(source, target),
    @can_append(target, @segment(source).live)

  @move_survivors(source, target, edit slots, now)
}

// Squeezes the holes and the expired items out of a segment. Doing that in place writes over bytes
// that have just been read, and so are in the cache.
pub fn Pool.compact(edit self, id: SegmentId, edit slots: Slots, now: Tick) {
  proved require @holds_all(slots, now), @due(id) is not none

  @move_survivors(id, id, edit slots, now)
}

fn Pool.move_survivors(
  edit self,
  source: SegmentId,
  target: SegmentId,
  edit slots: Slots,
  now: Tick,
) {
  spec used_at_first = if source == target { 0 } else { (old self).used(target) }
  spec most_used = used_at_first + (old @segments)[Int(source)].live

  proved require @holds_all(slots, now)
  proved require Int(source) < @segments.size and @due(target) == @segments[Int(source)].band_end
  proved require source == target or most_used <= @segment_size
  claim @used(target) <= most_used
  claim @keeps_other_counts(old self, source, target)
  claim @holds_all(slots, now) and @uses_same_segments(old self)
  claim every slot: SlotId {
    if (old slots).has_item(slot, now) { @keeps_item(slot, slots, old self, old slots) }
  }

  claim source == target or @is_empty(source)
  claim slots.keeps_deadlines(old slots)
  claim every slot: SlotId {
    @home(slot, old slots) == source or slots.is_same_at(Int(slot), old slots)
  }

  spec before = @segments[Int(source)]
  var arrivals = @segments[Int(source)].take_arrivals()
  first = @gather_survivors(edit arrivals, source, slots, now, proof_only(before))
  survivors = arrivals[first..]
  for slot in survivors.first_items(prefetch_distance) { @prefetch(slots.block(slot)) }
  spec var waiting = before.members
  for i, slot in survivors {
    // The survivors fit, since the count covers those that have yet to move.
    invariant @used(target) + total_footprint(waiting) <= most_used
    invariant every k in i..survivors.size {
      waiting.get(survivors[k]) == before.members.get(survivors[k])
    }

    // Other segments, and every item's bytes and deadline, stay as they were.
    invariant @keeps_other_counts(old self, source, target)
    invariant @uses_same_segments(old self) and slots.keeps_deadlines(old slots)
    invariant every other: SlotId {
      if (old slots).has_item(other, now) { @keeps_item(other, slots, old self, old slots) }
    }

    // Compacting in place never catches up with an item that has yet to move.
    invariant if source == target {
      every k in i..survivors.size { @used(source) <= @offset(survivors[k], old slots) }
    }

    // Nothing goes back into the source, and only the slots that have had their turn have changed.
    invariant source == target or @is_empty(source)
    invariant every k in i..survivors.size { slots.is_same_at(Int(survivors[k]), old slots) }

    // The items of other segments stay where they are.
    invariant every other: SlotId {
      @home(other, old slots) == source or slots.is_same_at(Int(other), old slots)
    }

    invariant every other: SlotId {
      if (old slots).has_item(other, now) { survivors[i..].has(other) or @holds(other, slots) }
    }

    if survivors.get(i + prefetch_distance) is some(later) { @prefetch(slots.block(later)) }
    @move_item(slot, target, slots.deadline(slot), edit slots)
    spec waiting = waiting.without(slot)
  }
}

// Starts to fetch a block's first lines. The processor fetches the rest once it sees the copy.
pub inline fn Pool.prefetch(self, block: Block) {
  for line in 0..8 { @memory.prefetch(block.address + line * cache_line) }
}

// Starts to fetch the memory that a save is about to write. A save can't know where that is until
// it has read the item's slot, so it has less time to hide the wait than an allocation does.
inline fn Pool.prefetch_range(self, address: Int, size: Size) {
  for offset in 0..min(size, prefetch_limit) by cache_line { @memory.prefetch(address + offset) }
}

// Moves the arrivals that are still in the segment to the end of the list, in order, and returns
// where they start. A slot that was reused may be listed twice, and only its last entry is in
// order.
//
// `before` is the segment as it was before its arrivals were taken. It's optional because an
// importer's prover has to find a value of each proof-only type, and can't find a Segment.
fn Pool.gather_survivors(
  self,
  edit arrivals: [SlotId],
  id: SegmentId,
  slots: Slots,
  now: Tick,
  before: ProofOnly<Segment?>,
) -> Int {
  spec books = before else Segment.new(band_end: 0)

  proved require arrivals == books.arrivals, books.used <= @segment_size
  proved require every slot: SlotId {
    if @lives_in(id, slot, slots, now) {
      books.has_member(slot, @offset(slot, slots), footprint_of(slot, slots))
    }
  }

  // It keeps just the segment's readable items, each once, in the order of their addresses.
  claim 0 <= result <= arrivals.size
  claim every k in result..arrivals.size { @lives_in(id, arrivals[k], slots, now) }
  claim every slot: SlotId {
    if @lives_in(id, slot, slots, now) { arrivals[result..].has(slot) }
  }

  claim every k in result..arrivals.size {
    every j in result..k {
      @offset(arrivals[j], slots) + footprint_of(arrivals[j], slots) <= @offset(arrivals[k], slots)
    }
  }

  for slot in reverse arrivals { slots.prefetch(slot) }

  // Which ones survive can't be predicted, so they're gathered without a branch.
  start = @start(id)
  var first = arrivals.size, limit = start + @segment_size
  for i in reverse 0..arrivals.size {
    invariant every other: SlotId {
      if @lives_in(id, other, slots, now) and books.members.get(other) is some(member) {
        (i <= member.arrival) == (limit <= start + member.offset)
      }
    }

    invariant every other: SlotId {
      if @lives_in(id, other, slots, now) and limit <= start + @offset(other, slots) {
        arrivals[first..].has(other)
      }
    }

    invariant every k in first..arrivals.size {
      @lives_in(id, arrivals[k], slots, now) and limit <= start + @offset(arrivals[k], slots)
    }

    slot = arrivals[i]
    address = slots.block(slot).address
    survives = (now < slots.deadline(slot)) & (start <= address) & (address < limit)
    proof address_is_in_segment(address, id, @segment_size)

    // An earlier entry of a reused slot fails the test, since its last entry has lowered the limit.
    prove survives == (@lives_in(id, slot, slots, now) and books.members.get(slot)?.arrival == i)
    arrivals[first - 1] = slot
    first -= Int(survives)
    limit = if survives { address } else { limit }
  }

  first
}

// Copies an item to the end of a segment, and points its slot there, with this deadline. The caller
// has to take it out of the segment that it was in.
pub inline fn Pool.move_item(
  edit self,
  slot: SlotId,
  target: SegmentId,
  deadline: Tick,
  edit slots: Slots,
) {
  proved require not slots.is_vacant(slot), @is_in_memory(slot, slots)
  proved require @due(target) is some(end) and slots.epoch <= deadline <= end
  proved require @used(target) + footprint_of(slot, slots) <= @segment_size
  claim slots.changes_one_deadline(old slots, slot, deadline)
    and slots.keeps_other_slots(old slots, slot)
  claim @holds(slot, slots) and @home(slot, slots) == target
  claim @keeps_other_members(old self, target, slot)
  claim every other: SlotId {
    if (old self).holds(other, old slots) { @holds(other, slots) }
  }

  claim every other: SlotId {
    if other != slot and (old self).holds(other, old slots) {
      @keeps_item(other, slots, old self, old slots)
    }
  }

  claim identical(@contents(slot, slots), (old self).contents(slot, old slots))
  claim @keeps_other_counts(old self, target, target)
  claim @used(target) == (old self).used(target) + footprint_of(slot, old slots)
  claim @keeps_bytes_outside(old self, target, (old self).used(target), @used(target))

  slots.set(slot, deadline, @append_copy(target, slot, slots.block(slot)))
}

// Copies a block to the end of a segment, and returns the new block.
fn Pool.append_copy(edit self, id: SegmentId, slot: SlotId, original: Block) -> Block {
  proved require @due(id) is not none, @can_append(id, footprint(original.size))
  proved require @reaches(original)
  claim result.size == original.size and @has_appended(old self, id, slot, result)
  claim identical(
    bytes_at(@memory, result.address, result.size),
    bytes_at(old @memory, original.address, original.size),
  )
  claim @keeps_bytes_outside(old self, id, (old self).used(id), @used(id))

  block = @append(id, slot, original.size)
  @memory.copy_items(original.address, block.address, block.size)
  block
}
