// Moves items within the pool, for a merge, a compaction or an extension.
part of pool

const prefetch_distance = 8  // A merge fetches each item this many turns before it copies it.

// Moves one segment's items to the end of another, which leaves it empty. Items that have expired
// are dropped instead of being copied.
pub fn Pool.merge(edit self, source: SegmentId, target: SegmentId, edit slots: Slots, now: Tick) {
  proved require @holds_all(slots, now), @due(target) is not none
  proved require @due(source) is not none,
    @can_merge(source, target),
    @can_reserve(target, @segment(source).live)

  @move_survivors(source, target, edit slots, now)
}

// Squeezes the holes and the expired items out of a segment. Doing that in place writes over bytes
// that have just been read, and so are in the cache.
pub fn Pool.compact(edit self, id: SegmentId, edit slots: Slots, now: Tick) {
  proved require @holds_all(slots, now), @due(id) is not none

  @move_survivors(id, id, edit slots, now)
}

fn Pool.move_survivors(
  edit self,
  source: SegmentId,
  target: SegmentId,
  edit slots: Slots,
  now: Tick,
) {
  spec used_at_first = if source == target { 0 } else { (old self).used(target) }
  spec most_used = used_at_first + (old @segments)[Int(source)].live

  proved require @holds_all(slots, now)
  proved require Int(source) < @segments.size and @due(target) == @segments[Int(source)].band_end
  proved require source == target or most_used <= @segment_size
  claim @used(target) <= most_used
  claim @keeps_other_counts(old self, source, target)
  claim @holds_all(slots, now) and @uses_same_segments(old self)
  claim every slot: SlotId {
    if (old slots).has_item(slot, now) { @keeps_item(slot, slots, old self, old slots) }
  }

  claim source == target or @is_empty(source)
  claim slots.keeps_deadlines(old slots)
  claim every slot: SlotId {
    @home(slot, old slots) == source or slots.is_same_at(Int(slot), old slots)
  }

  spec before = @segments[Int(source)]
  var arrivals = @segments[Int(source)].take_arrivals()
  first = @gather_survivors(edit arrivals, source, slots, now, proof_only(before))
  survivors = arrivals[first..]
  for slot in survivors.first_items(prefetch_distance) { @prefetch(slots.block(slot)) }
  spec var waiting = before.members
  for i, slot in survivors {
    // The survivors fit, since the count covers those that have yet to move.
    invariant @used(target) + total_footprint(waiting) <= most_used
    invariant every k in i..survivors.size {
      waiting.get(survivors[k]) == before.members.get(survivors[k])
    }

    // Other segments, and every item's bytes and deadline, stay as they were.
    invariant @keeps_other_counts(old self, source, target)
    invariant @uses_same_segments(old self) and slots.keeps_deadlines(old slots)
    invariant every other: SlotId {
      if (old slots).has_item(other, now) { @keeps_item(other, slots, old self, old slots) }
    }

    // Compacting in place never catches up with an item that has yet to move.
    invariant if source == target {
      every k in i..survivors.size { @used(source) <= @offset(survivors[k], old slots) }
    }

    // Nothing goes back into the source, and only the slots that have had their turn have changed.
    invariant source == target or @is_empty(source)
    invariant every k in i..survivors.size { slots.is_same_at(Int(survivors[k]), old slots) }

    // The items of other segments stay where they are.
    invariant every other: SlotId {
      @home(other, old slots) == source or slots.is_same_at(Int(other), old slots)
    }

    invariant every other: SlotId {
      if (old slots).has_item(other, now) { survivors[i..].has(other) or @holds(other, slots) }
    }

    if survivors.get(i + prefetch_distance) is some(later) { @prefetch(slots.block(later)) }
    @move_item(slot, target, slots.deadline(slot), edit slots)
    spec waiting = waiting.without(slot)
  }
}

// Moves the arrivals that are still in the segment to the end of the list, in order, and returns
// where they start. A slot that was reused may be listed twice, and only its last entry is in
// order.
//
// `before` is the segment as it was before its arrivals were taken. It's optional because an
// importer's prover has to find a value of each proof-only type, and can't find a Segment.
fn Pool.gather_survivors(
  self,
  edit arrivals: [SlotId],
  id: SegmentId,
  slots: Slots,
  now: Tick,
  before: ProofOnly<Segment?>,
) -> Int {
  spec books = before else Segment.new(band_end: 0)

  proved require arrivals == books.arrivals, books.used <= @segment_size
  proved require every slot: SlotId {
    if @lives_in(id, slot, slots, now) {
      books.has_member(slot, @offset(slot, slots), footprint_of(slot, slots))
    }
  }

  // It keeps just the segment's readable items, each once, in the order of their addresses.
  claim 0 <= result <= arrivals.size
  claim every k in result..arrivals.size { @lives_in(id, arrivals[k], slots, now) }
  claim every slot: SlotId {
    if @lives_in(id, slot, slots, now) { arrivals[result..].has(slot) }
  }

  claim every k in result..arrivals.size {
    every j in result..k {
      @offset(arrivals[j], slots) + footprint_of(arrivals[j], slots) <= @offset(arrivals[k], slots)
    }
  }

  for slot in reverse arrivals { slots.prefetch(slot) }

  // Which ones survive can't be predicted, so they're gathered without a branch.
  start = @start(id)
  var first = arrivals.size, limit = start + @segment_size
  for i in reverse 0..arrivals.size {
    invariant every other: SlotId {
      if @lives_in(id, other, slots, now) and books.members.get(other) is some(member) {
        (i <= member.arrival) == (limit <= start + member.offset)
      }
    }

    invariant every other: SlotId {
      if @lives_in(id, other, slots, now) and limit <= start + @offset(other, slots) {
        arrivals[first..].has(other)
      }
    }

    invariant every k in first..arrivals.size {
      @lives_in(id, arrivals[k], slots, now) and limit <= start + @offset(arrivals[k], slots)
    }

    slot = arrivals[i]
    address = slots.block(slot).address
    survives = (now < slots.deadline(slot)) & (start <= address) & (address < limit)
    proof address_is_in_segment(address, id, @segment_size)

    // An earlier entry of a reused slot fails the test, since its last entry has lowered the limit.
    prove survives == (@lives_in(id, slot, slots, now) and books.members.get(slot)?.arrival == i)
    arrivals[first - 1] = slot
    first -= Int(survives)
    limit = if survives { address } else { limit }
  }

  first
}

// Copies an item to the end of a segment, and points its slot there, with this deadline. The caller
// has to take it out of the segment that it was in.
pub inline fn Pool.move_item(
  edit self,
  slot: SlotId,
  target: SegmentId,
  deadline: Tick,
  edit slots: Slots,
) {
  proved require slots.is_taken(slot)
  proved require @is_in_memory(slots.address_at(Int(slot)), slots.size_at(Int(slot)))
  proved require @due(target) is some(end) and slots.epoch <= deadline <= end
  proved require @used(target) + footprint_of(slot, slots) <= @segment_size
  claim slots.changes_one_deadline(old slots, slot, deadline)
    and slots.keeps_other_slots(old slots, slot)
  claim @holds(slot, slots) and @home(slot, slots) == target
  claim @keeps_other_members(old self, target, slot)
  claim every other: SlotId {
    if (old self).holds(other, old slots) { @holds(other, slots) }
  }

  claim every other: SlotId {
    if other != slot and (old self).holds(other, old slots) {
      @keeps_item(other, slots, old self, old slots)
    }
  }

  claim identical(@contents(slot, slots), (old self).contents(slot, old slots))
  claim @keeps_other_counts(old self, target, target)
  claim @used(target) == (old self).used(target) + footprint_of(slot, old slots)
  claim @keeps_bytes_outside(old self, target, (old self).used(target), @used(target))

  slots.set(slot, deadline, @store_copy(target, slot, slots.block(slot)))
}

// Copies a block to the end of a segment, and returns the new block.
fn Pool.store_copy(edit self, id: SegmentId, slot: SlotId, original: Block) -> Block {
  proved require @due(id) is not none, @can_reserve(id, footprint(original.size))
  proved require @is_in_memory(original.address, original.size)
  claim result.size == original.size and @has_reserved(old self, id, slot, result)
  claim identical(
    bytes_at(@memory, result.address, result.size),
    bytes_at(old @memory, original.address, original.size),
  )
  claim @keeps_bytes_outside(old self, id, (old self).used(id), @used(id))

  block = @reserve_block(id, slot, original.size)
  @memory.copy_items(original.address, block.address, block.size)
  block
}
