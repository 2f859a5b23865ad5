// Lemmas about addresses and bytes, for the pool's claims.
part of pool

proof fn address_is_in_segment(address: Size, id: SegmentId, size: SegmentSize) {
  claim if Int(id) * size <= address < Int(id) * size + size { segment_at(address, size) == id }
  claim if segment_at(address, size) == id { address == Int(id) * size + offset_at(address, size) }
}

pub proof fn held_blocks_are_apart(pool: Pool, a: SlotId, b: SlotId, slots: Slots) {
  claim if a != b and pool.holds(a, slots) and pool.holds(b, slots) {
    ends_before(a, b, slots) or ends_before(b, a, slots)
  }
}

// A write that's past a segment's used part can't touch an item.
pub proof fn storing_keeps_items(before: Pool, after: Pool, id: SegmentId, slots: Slots) {
  require after.segment_size == before.segment_size
  require after.keeps_bytes_outside(before, id, before.used(id), after.used(id))
  claim every slot: SlotId {
    if before.holds(slot, slots) {
      identical(after.contents(slot, slots), before.contents(slot, slots))
    }
  }
}

// A write that's inside one item's block can't touch another item.
pub proof fn rewriting_keeps_other_items(
  before: Pool,
  after: Pool,
  id: SegmentId,
  slot: SlotId,
  block: Block,
  slots: Slots,
) {
  spec offset = offset_at(block.address, after.segment_size)

  require after.segment_size == before.segment_size
  require after.has_block(id, slot, block), after.keeps_other_members(before, id, slot)
  require after.keeps_bytes_outside(before, id, offset, offset + block.size)

  claim every other: SlotId {
    if other != slot and before.holds(other, slots) {
      identical(after.contents(other, slots), before.contents(other, slots))
    }
  }
}

pub proof fn contents_fill_the_block(pool: Pool, slot: SlotId, slots: Slots) {
  claim if pool.holds(slot, slots) { pool.contents(slot, slots).size == slots.size_at(Int(slot)) }
}

pub proof fn held_blocks_are_in_memory(pool: Pool, slot: SlotId, slots: Slots) {
  claim if pool.holds(slot, slots) {
    pool.is_in_memory(slots.address_at(Int(slot)), slots.size_at(Int(slot)))
  }
}

pub proof fn front_starts_the_contents(pool: Pool, slot: SlotId, slots: Slots, front: Block) {
  require pool.holds(slot, slots)
  require front.address == slots.address_at(Int(slot)), front.size <= slots.size_at(Int(slot))
  claim identical(pool.bytes_of(front), pool.contents(slot, slots).first_items(front.size))
}

pub proof fn free_segments_are_the_rest(pool: Pool) {
  claim pool.free_segments() == pool.segment_count - pool.count_in_use(pool.segments.size)

  unused_are_counted_once(pool, pool.segments.size)
}

proof fn unused_are_counted_once(pool: Pool, count: Size) {
  require count <= pool.segments.size
  claim pool.count_in_use(count) + pool.unused.count(id => Int(id) < count) == count

  if count > 0 {
    unused_are_counted_once(pool, count - 1)
    prove pool.unused.count(id => Int(id) == count - 1) <= 1
    prove pool.unused.count(id => Int(id) < count)
      == pool.unused.count(id => Int(id) < count - 1)
        + pool.unused.count(id => Int(id) == count - 1)
  }
}
