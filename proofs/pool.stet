// Lemmas about addresses and bytes, for the pool's claims.
part of pool

proof fn address_splits(id: SegmentId, offset: Int, size: SegmentSize) {
  require 0 <= offset < size
  claim segment_at(Int(id) * size + offset, size) == id
  claim offset_at(Int(id) * size + offset, size) == offset
}

proof fn address_is_in_segment(address: Size, id: SegmentId, size: SegmentSize) {
  claim if Int(id) * size <= address < Int(id) * size + size { segment_at(address, size) == id }
  claim if segment_at(address, size) == id { address == Int(id) * size + offset_at(address, size) }
}

// Where an address is, compared with the start of any segment.
proof fn segments_are_in_order(address: Int, index: Int, size: SegmentSize) {
  home = Int(segment_at(address, size))
  start = address - offset_at(address, size)

  claim start >= 0
  claim if home < index { start + size <= index * size }
  claim if home == index { start == index * size }
  claim if home > index { start >= index * size + size }
}

proof fn writes_stay_in_their_segment(
  before: Pool,
  after: Pool,
  id: SegmentId,
  start: Int,
  end: Int,
) {
  base = Int(id) * before.segment_size

  require after.segment_size == before.segment_size, after.memory.size == before.memory.size
  require 0 <= start <= end <= before.segment_size
  require every i, byte in after.memory {
    base + start <= i < base + end or byte == before.memory[i]
  }

  claim after.keeps_bytes_outside(before, id, start, end)

  prove every address: Int {
    every size: Int {
      offset = offset_at(address, before.segment_size)
      if segment_at(address, before.segment_size) == id {
        address == base + offset
      } else if before.is_block(address, size) {
        address + size <= base or base + before.segment_size <= address
      }
    }
  } by {
    segments_are_in_order(address, Int(id), before.segment_size)
  }
}

pub proof fn held_blocks_are_apart(pool: Pool, a: SlotId, b: SlotId, slots: Slots) {
  claim if a != b and pool.holds(a, slots) and pool.holds(b, slots) {
    ends_before(a, b, slots) or ends_before(b, a, slots)
  }

  segments_are_in_order(slots.address_at(Int(a)), Int(pool.home(a, slots)), pool.segment_size)
  segments_are_in_order(slots.address_at(Int(b)), Int(pool.home(a, slots)), pool.segment_size)
}

pub proof fn held_blocks_are_in_memory(pool: Pool, slot: SlotId, slots: Slots) {
  claim if pool.holds(slot, slots) { pool.is_in_memory(slot, slots) }

  segments_are_in_order(slots.address_at(Int(slot)), pool.segments.size, pool.segment_size)
}

// A write that's past a segment's used part can't touch an item.
pub proof fn appending_keeps_items(before: Pool, after: Pool, id: SegmentId, slots: Slots) {
  require after.segment_size == before.segment_size
  require after.keeps_bytes_outside(before, id, before.used(id), after.used(id))
  claim every slot: SlotId {
    if before.holds(slot, slots) {
      identical(after.contents(slot, slots), before.contents(slot, slots))
    }
  }
}
