// The terms that the pool's claims are written in. Nothing here is compiled.
part of pool

// When a segment is to be reclaimed, or none if it's unused.
pub spec fn Pool.due(self, id: SegmentId) -> Tick? {
  if Int(id) < @segments.size and not @unused.has(id) { @segments[Int(id)].band_end } else { none }
}

// How many of the first `count` segments are in use.
pub spec fn Pool.count_in_use(self, count: Int) -> Int {
  range_list(0, count).count(index => u32.of(index) is some(id) and @due(SegmentId(id)) is not none)
}

pub spec fn Pool.member(self, id: SegmentId, slot: SlotId) -> Member? {
  (try @segments.get(Int(id))).members.get(slot)
}

// The segment that a slot points into.
pub spec fn Pool.home(self, slot: SlotId, slots: Slots) -> SegmentId {
  segment_at(slots.address_at(Int(slot)), @segment_size)
}

pub spec fn Pool.offset(self, slot: SlotId, slots: Slots) -> Int {
  offset_at(slots.address_at(Int(slot)), @segment_size)
}

pub spec fn footprint_of(slot: SlotId, slots: Slots) -> Int { max(slots.size_at(Int(slot)), 1) }

// The bytes that a slot points at.
pub spec fn Pool.contents(self, slot: SlotId, slots: Slots) -> [u8] {
  bytes_at(@memory, slots.address_at(Int(slot)), slots.size_at(Int(slot)))
}

pub spec fn Pool.bytes_of(self, block: Block) -> [u8] {
  bytes_at(@memory, block.address, block.size)
}

// The segment keeps this block for the slot.
pub spec fn Pool.has_block(self, id: SegmentId, slot: SlotId, block: Block) -> Bool {
  segment_at(block.address, @segment_size) == id
    and @member(id, slot) is some(member)
    and member.offset == offset_at(block.address, @segment_size)
    and member.footprint == max(block.size, 1)
}

// The item may have moved, but it has the same bytes, and its space is due back at the same time.
pub spec fn Pool.keeps_item(
  self,
  slot: SlotId,
  slots: Slots,
  before: Pool,
  slots_before: Slots,
) -> Bool {
  identical(@contents(slot, slots), before.contents(slot, slots_before))
    and @due(@home(slot, slots)) == before.due(before.home(slot, slots_before))
}

pub spec fn Pool.lives_in(self, id: SegmentId, slot: SlotId, slots: Slots, now: Tick) -> Bool {
  slots.has_item(slot, now) and @home(slot, slots) == id
}

// The slot points at a block that its segment keeps for it. That segment is in use, and isn't due
// before the item's deadline.
pub spec fn Pool.holds(self, slot: SlotId, slots: Slots) -> Bool {
  home = @home(slot, slots)
  @member(home, slot) is some(member)
    and member.offset == @offset(slot, slots)
    and member.footprint == footprint_of(slot, slots)
    and @due(home) is some(end)
    and slots.deadline_at(Int(slot)) <= end
}

// It holds every readable item. A vacant slot's deadline is the epoch, so none of those is
// readable.
pub spec fn Pool.holds_all(self, slots: Slots, now: Tick) -> Bool {
  slots.epoch <= now and every slot: SlotId {
    if slots.has_item(slot, now) { @holds(slot, slots) }
  }
}

// Since `before`, no segment has been acquired or released.
pub spec fn Pool.uses_same_segments(self, before: Pool) -> Bool {
  every id: SegmentId { @due(id) == before.due(id) }
}

// Since `before`, some segments that are due may have been released.
pub spec fn Pool.releases_only_due(self, before: Pool, now: Tick) -> Bool {
  every id: SegmentId {
    if before.due(id) is some(end) and end <= now {
      @due(id) is none or @due(id) == end
    } else {
      @due(id) == before.due(id)
        and every slot: SlotId { @member(id, slot) == before.member(id, slot) }
    }
  }
}

pub spec fn Pool.keeps_other_segments(self, before: Pool, id: SegmentId) -> Bool {
  (every other: SegmentId { other == id or @due(other) == before.due(other) })
    and every other: SegmentId {
      every slot: SlotId {
        other == id or @member(other, slot) == before.member(other, slot)
      }
    }
}

pub spec fn Pool.keeps_other_counts(self, before: Pool, a: SegmentId, b: SegmentId) -> Bool {
  every id: SegmentId {
    id == a or id == b or @segments.get(Int(id))?.live == before.segments.get(Int(id))?.live
  }
}

pub spec fn Pool.keeps_other_members(self, before: Pool, id: SegmentId, slot: SlotId) -> Bool {
  @uses_same_segments(before) and every home: SegmentId {
    every other: SlotId {
      (home == id and other == slot) or @member(home, other) == before.member(home, other)
    }
  }
}

// Since `before`, this block has been reserved for the slot, at the end of the segment.
pub spec fn Pool.has_reserved(
  self,
  before: Pool,
  id: SegmentId,
  slot: SlotId,
  block: Block,
) -> Bool {
  @keeps_other_members(before, id, slot)
    and segment_at(block.address, @segment_size) == id
    and offset_at(block.address, @segment_size) == before.used(id)
    and @member(id, slot) is some(member)
    and member.offset == before.used(id)
    and member.footprint == max(block.size, 1)
    and @used(id) == member.offset + member.footprint
}

// Since `before`, no block has been written over, except between these offsets of this segment.
spec fn Pool.keeps_bytes_outside(self, before: Pool, id: SegmentId, start: Int, end: Int) -> Bool {
  every address: Int {
    every size: Int {
      offset = offset_at(address, @segment_size)
      is_apart = segment_at(address, @segment_size) != id or offset + size <= start or end <= offset
      if before.is_block(address, size) and is_apart {
        identical(bytes_at(@memory, address, size), bytes_at(before.memory, address, size))
      }
    }
  }
}

// Since `before`, nothing in the used part of a segment has been written over.
spec fn Pool.keeps_used_bytes(self, before: Pool) -> Bool {
  every address: Int {
    every size: Int {
      if before.is_block(address, size) and before.is_used(address, size) {
        identical(bytes_at(@memory, address, size), bytes_at(before.memory, address, size))
      }
    }
  }
}

spec fn Pool.is_used(self, address: Int, size: Int) -> Bool {
  offset_at(address, @segment_size) + size <= @used(segment_at(address, @segment_size))
}

// These bytes are all in one segment, and in the memory.
spec fn Pool.is_block(self, address: Int, size: Int) -> Bool {
  offset = offset_at(address, @segment_size)
  Int(segment_at(address, @segment_size)) < @segments.size
    and 0 <= offset <= offset + size <= @segment_size
    and @is_in_memory(address, size)
}

// The memory has grown far enough to have these bytes.
pub spec fn Pool.is_in_memory(self, address: Int, size: Int) -> Bool {
  address + size <= @memory.size
}

spec fn bytes_at(memory: [u8], address: Int, size: Int) -> [u8] {
  opaque

  if 0 <= address <= address + size <= memory.size { memory[address..address + size] } else { [] }
}

pub spec fn Pool.live(self, id: SegmentId) -> Int { @segments.get(Int(id))?.live else 0 }

spec fn Pool.used(self, id: SegmentId) -> Int { @segments.get(Int(id))?.used else 0 }

// These two are opaque, to keep division out of the proofs that only compare addresses.
spec fn segment_at(address: Int, segment_size: SegmentSize) -> SegmentId {
  opaque

  SegmentId(u32((address / segment_size).clamp(0, u32.max_value())))
}

spec fn offset_at(address: Int, segment_size: SegmentSize) -> Int {
  opaque

  address - Int(segment_at(address, segment_size)) * segment_size
}

pub spec fn ends_before(a: SlotId, b: SlotId, slots: Slots) -> Bool {
  slots.address_at(Int(a)) + slots.size_at(Int(a)) <= slots.address_at(Int(b))
}
