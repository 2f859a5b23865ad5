// One segment's books: how much of it is used, and by which items.
import ./bands { Tick }
import ./slots { SlotId }

// Where an item is in its segment: its index in the arrivals, and the bytes that it takes up.
pub data Member { arrival: Int, offset: u32, footprint: Size }

pub type Segment {
  pub readonly band_end: Tick,
  pub readonly used: u32 = 0,  // Where the next item goes.
  pub readonly live: u32 = 0,  // The total footprint of the items that haven't been freed or moved.

  // The slot of each item that was added, in order. Taking one out would cost several cache
  // misses, so it stays even after the item has gone and the slot has been reused.
  pub readonly arrivals: List<SlotId> = [],

  // The items that haven't been freed or moved. An expired one stays until its slot arrives again.
  pub readonly members: ProofOnly<SpecMap<SlotId, Member>> = proof_only(SpecMap<SlotId, Member>()),
}
  // The count is never too low.
  claim total_footprint(@members) <= @live <= @used

  // However often items are saved again, the list of arrivals is bounded by the segment's size.
  claim @arrivals.size <= @used

  // Members lie in the used part, in the order that they arrived, and never overlap.
  claim every slot: SlotId {
    if @members.get(slot) is some(member) {
      member.footprint > 0 and member.offset + member.footprint <= @used
    }
  }

  claim every slot: SlotId {
    every other: SlotId {
      if @members.get(slot) is some(a)
          and @members.get(other) is some(b)
          and a.arrival < b.arrival {
        a.offset + a.footprint <= b.offset
      }
    }
  }

  // A member is its slot's last arrival.
  claim every slot: SlotId {
    if @members.get(slot) is some(member) { @arrivals.get(member.arrival) == slot }
  }

  claim every index, slot in @arrivals {
    if @members.get(slot) is some(member) { index <= member.arrival }
  }

pub fn Segment.new(band_end: Tick) -> Segment { Segment { band_end } }

// Records an item at the end of the used part.
pub inline fn Segment.add_member(edit self, slot: SlotId, footprint: Size) {
  proved require footprint > 0
  claim @used == old @used + footprint and @live == old @live + footprint
  claim @has_member(slot, old @used, footprint)
  claim every other: SlotId {
    other == slot or @members.get(other) == (old @members).get(other)
  }

  offset = @used
  @members =
    proof_only(@members.with_entry(slot, Member { arrival: @arrivals.size, offset, footprint }))
  @arrivals.push(slot)
  @used += u32(footprint)
  @live += u32(footprint)
}

pub inline fn Segment.remove(edit self, slot: SlotId, footprint: Size) {
  proved require @members.get(slot)?.footprint == footprint
  claim @live == old @live - footprint
  claim every other: SlotId {
    other == slot or @members.get(other) == (old @members).get(other)
  }

  @members = proof_only(@members.without(slot))
  @live -= u32(footprint)
}

// Changes an item's footprint. One that shrinks leaves a hole, and one that grows has to be last.
pub inline fn Segment.resize(edit self, slot: SlotId, footprint: Size, new_footprint: Size) {
  spec member = (old @members).get(slot) else Member { arrival: 0, offset: 0, footprint }

  proved require @has_member(slot, member.offset, footprint), new_footprint > 0
  proved require new_footprint <= footprint or member.offset + footprint == @used
  claim @has_member(slot, member.offset, new_footprint)
  claim @used == max(old @used, member.offset + new_footprint)
  claim @live == old @live + new_footprint - footprint
  claim every other: SlotId {
    other == slot or @members.get(other) == (old @members).get(other)
  }

  @members = proof_only(@members.with_entry(slot, Member { ..member, footprint: new_footprint }))
  @used += u32(max(new_footprint - footprint, 0))
  @live = u32(@live + new_footprint - footprint)
}

// Drops every item, without visiting them or giving back the memory of the arrivals.
pub fn Segment.drop_items(edit self) {
  claim never frees

  @members = proof_only(SpecMap<SlotId, Member>())
  @live = 0
}

// Empties the segment, and returns its arrivals.
pub fn Segment.take_arrivals(edit self) -> List<SlotId> {
  claim result == old @arrivals and @used == 0 and @live == 0

  @drop_items()
  @used = 0
  @arrivals.take()
}

pub spec fn total_footprint(members: SpecMap<SlotId, Member>) -> Int {
  members.entry_list().sum(entry => entry.value.footprint)
}

pub spec fn Segment.has_member(self, slot: SlotId, offset: Int, footprint: Int) -> Bool {
  @members.get(slot) is some(member) and member.offset == offset and member.footprint == footprint
}

pub proof fn counts_its_member(segment: Segment, slot: SlotId) {
  claim if segment.members.get(slot) is some(member) { 0 < member.footprint <= segment.live }
}
