// The terms that the pool's claims are written in. Nothing here is compiled.
part of pool

// When a segment is to be reclaimed, or none if it's unused.
pub spec fn Pool.due(self, id: SegmentId) -> Tick? {
  if Int(id) < @segments.size and not @unused.has(id) { @segments[Int(id)].band_end } else { none }
}

pub spec fn Pool.member(self, id: SegmentId, slot: SlotId) -> Member? {
  (try @segments.get(Int(id))).members.get(slot)
}

// The segment that a slot points into.
pub spec fn Pool.home(self, slot: SlotId, slots: Slots) -> SegmentId {
  segment_at(slots.address_at(Int(slot)), @segment_size)
}

pub spec fn Pool.offset(self, slot: SlotId, slots: Slots) -> Int {
  offset_at(slots.address_at(Int(slot)), @segment_size)
}

pub spec fn footprint_of(slot: SlotId, slots: Slots) -> Int { max(slots.size_at(Int(slot)), 1) }

pub spec fn Pool.lives_in(self, id: SegmentId, slot: SlotId, slots: Slots, now: Tick) -> Bool {
  slots.has_item(slot, now) and @home(slot, slots) == id
}

// The slot points at a block that its segment keeps for it. That segment is in use, and isn't due
// before the item's deadline.
pub spec fn Pool.holds(self, slot: SlotId, slots: Slots) -> Bool {
  home = @home(slot, slots)
  @member(home, slot) is some(member)
    and member.offset == @offset(slot, slots)
    and member.footprint == footprint_of(slot, slots)
    and @due(home) is some(end)
    and slots.deadline_at(Int(slot)) <= end
}

// It holds every readable item. A vacant slot's deadline is the epoch, so none of those is
// readable.
pub spec fn Pool.holds_all(self, slots: Slots, now: Tick) -> Bool {
  slots.epoch <= now and every slot: SlotId {
    if slots.has_item(slot, now) { @holds(slot, slots) }
  }
}

// Since `before`, no segment has been acquired or released.
pub spec fn Pool.uses_same_segments(self, before: Pool) -> Bool {
  every id: SegmentId { @due(id) == before.due(id) }
}

pub spec fn Pool.keeps_other_segments(self, before: Pool, id: SegmentId) -> Bool {
  (every other: SegmentId { other == id or @due(other) == before.due(other) })
    and every other: SegmentId {
      every slot: SlotId {
        other == id or @member(other, slot) == before.member(other, slot)
      }
    }
}

pub spec fn Pool.keeps_other_members(self, before: Pool, id: SegmentId, slot: SlotId) -> Bool {
  @uses_same_segments(before) and every home: SegmentId {
    every other: SlotId {
      (home == id and other == slot) or @member(home, other) == before.member(home, other)
    }
  }
}

// Since `before`, this block has been reserved for the slot, at the end of the segment.
pub spec fn Pool.has_appended(
  self,
  before: Pool,
  id: SegmentId,
  slot: SlotId,
  block: Block,
) -> Bool {
  @keeps_other_members(before, id, slot)
    and segment_at(block.address, @segment_size) == id
    and offset_at(block.address, @segment_size) == before.used(id)
    and @member(id, slot) is some(member)
    and member.offset == before.used(id)
    and member.footprint == max(block.size, 1)
    and @used(id) == member.offset + member.footprint
}

spec fn Pool.used(self, id: SegmentId) -> Int { @segments.get(Int(id))?.used else 0 }

// These two are opaque, to keep division out of the proofs that only compare addresses.
spec fn segment_at(address: Int, segment_size: SegmentSize) -> SegmentId {
  opaque

  SegmentId(u32((address / segment_size).clamp(0, u32.max_value())))
}

spec fn offset_at(address: Int, segment_size: SegmentSize) -> Int {
  opaque

  address - Int(segment_at(address, segment_size)) * segment_size
}

proof fn address_splits(id: SegmentId, offset: Int, size: SegmentSize) {
  require 0 <= offset < size
  claim segment_at(Int(id) * size + offset, size) == id
  claim offset_at(Int(id) * size + offset, size) == offset
}

proof fn address_is_in_segment(address: Size, id: SegmentId, size: SegmentSize) {
  claim if Int(id) * size <= address < Int(id) * size + size { segment_at(address, size) == id }
  claim if segment_at(address, size) == id { address == Int(id) * size + offset_at(address, size) }
}
