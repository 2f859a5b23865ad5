// Decides which segment an item goes in, and when segments merge.
//
// A segment is sparse if it's less than half full. Between calls, no segment of a band is sparse
// except its open one, so a segment that becomes sparse has only one partner to consider.
part of expiring

// Returns a segment of the band that has room for this many bytes at its end.
inline fn Arena.make_room(edit self, end: Tick, bytes: Size) -> SegmentId? {
  proved require @now < end, bytes <= @pool.segment_size
  claim @slots.keeps_deadlines(old @slots) and @keeps_items(old self)
  claim if result is some(id) { @pool.due(id) == end and @pool.can_reserve(id, bytes) }
  claim if result is none { @pool.free_segments() <= 0 and identical(self, old self) }
  claim if result is none { not @has_open_room(end, bytes) }
  claim @moves_only_within(old self, end)
  claim @pool.free_segments() >= min((old @pool).free_segments(), 0)

  if @schedule.open_segment(end) is some(open) and @pool.can_reserve(open, bytes) { return open }
  @compact_or_grow(end, bytes)
}

// Does the same for an item that's leaving `source`. If it's alone there, it can take the spare
// segment, since it leaves its own empty.
inline fn Arena.make_room_to_move(
  edit self,
  slot: SlotId,
  source: SegmentId,
  end: Tick,
  bytes: Size,
) -> SegmentId? {
  proved require @now < end, bytes <= @pool.segment_size

  if @make_room(end, bytes) is some(target) { return target }
  if @neighbor_bytes(slot, source) > 0 { none } else { @grow_band(end) }
}

// How many bytes the other items of an item's segment count for.
inline fn Arena.neighbor_bytes(self, slot: SlotId, segment: SegmentId) -> Int {
  @pool.segment(segment).live - footprint(@slots.block(slot).size)
}

fn Arena.compact_or_grow(edit self, end: Tick, bytes: Size) -> SegmentId? {
  proved require @now < end, bytes <= @pool.segment_size
  proved require if @schedule.listed(end).last() is some(open) {
    not @pool.can_reserve(open, bytes)
  }

  claim @slots.keeps_deadlines(old @slots) and @keeps_items(old self)
  claim if result is some(id) { @pool.due(id) == end and @pool.can_reserve(id, bytes) }
  claim if result is none { @pool.free_segments() <= 0 and identical(self, old self) }
  claim if result is none { not @has_open_room(end, bytes) }
  claim @moves_only_within(old self, end)
  claim @pool.free_segments() >= min((old @pool).free_segments(), 0)

  // Compacting a fuller segment could copy nearly all of it for each item that's added.
  if @schedule.open_segment(end) is some(open)
      and @pool.is_sparse(open)
      and @pool.can_hold(open, bytes) {
    @pool.compact(open, edit @slots, @now)
    return open
  }

  if @pool.free_segments() > 0 { @grow_band(end) } else { none }
}

// Gives a band a new segment, for an item that doesn't fit in its open one. If that one is sparse,
// it stays open, since the item will fill most of the new segment.
fn Arena.grow_band(edit self, end: Tick) -> SegmentId {
  proved require @now < end
  claim @pool.due(result) == end and @pool.segment(result).used == 0
  claim @keeps_items(old self) and @moves_only_within(old self, end)
  claim @pool.free_segments() == (old @pool).free_segments() - 1
  claim @pool.keeps_other_counts(old @pool, result, result)

  previous = @schedule.open_segment(end)
  segment = @pool.acquire(end)
  prove every slot: SlotId {
    if @slots.has_item(slot, @now) {
      (old @pool).holds(slot, @slots) and @pool.home(slot, @slots) != segment
    }
  }

  prove every slot: SlotId {
    if @slots.has_item(slot, @now) { @pool.keeps_item(slot, @slots, old @pool, @slots) }
  }

  @schedule.add(end, segment)
  if previous is some(open) and @pool.is_sparse(open) { @schedule.reopen(end, open) }
  segment
}

// Puts a new item at the end of a segment.
inline fn Arena.store(edit self, segment: SegmentId, slot: SlotId, bytes: [u8], deadline: Tick) {
  proved require @slots.is_taken(slot), not @slots.has_item(slot, @now)
  proved require @pool.due(segment) is some(due) and @now < deadline <= due
  proved require @pool.can_reserve(segment, footprint(bytes.size))
  claim @slots.changes_one_deadline(old @slots, slot, deadline) and @keeps_items(old self)
  claim identical(@pool.contents(slot, @slots), bytes)
  claim @pool.home(slot, @slots) == segment and @pool.uses_same_segments(old @pool)

  block = @pool.store(segment, slot, bytes)
  proof pool.storing_keeps_items(old @pool, @pool, segment, @slots)
  @slots.set(slot, deadline, block)
}

// Moves an item to the band of its new deadline, and gives it that deadline.
fn Arena.move_to_band(edit self, slot: SlotId, source: SegmentId, deadline: Tick)
    fails ExtendError {
  proved require @pool.lives_in(source, slot, @slots, @now)
  proved require @pool.due(source) is some(source_end) and source_end < deadline
  claim if succeeds {
    @slots.changes_one_deadline(old @slots, slot, deadline)
  } else {
    @slots.keeps_deadlines(old @slots)
  }

  claim identical(@pool.contents(slot, @slots), (old @pool).contents(slot, old @slots))
  claim every other: SlotId { (succeeds and other == slot) or @keeps_slot(other, old self) }
  claim @pool.free_segments() >= min((old @pool).free_segments(), 0)
  claim if succeeds {
    @is_due_soon_after(slot, deadline)
  } else {
    fails :full and @pool.free_segments() <= 0 and identical(self, old self)
  }

  end = band_end(deadline, @now)
  block = @slots.block(slot)
  @pool.prefetch(block)
  target = @make_room_to_move(slot, source, end, footprint(block.size)) else fail :full
  proof pool.held_blocks_are_in_memory(@pool, slot, @slots)
  @pool.move_item(slot, target, deadline, edit @slots)
  @vacate(source, slot, block.size)
}

// Gives up the room of an item that has been freed or moved.
inline fn Arena.vacate(edit self, segment: SegmentId, slot: SlotId, size: Size) {
  proved require @pool.member(segment, slot)?.footprint == footprint(size)
  proved require not @pool.lives_in(segment, slot, @slots, @now)
  claim @slots.keeps_deadlines(old @slots) and @keeps_items(old self)
  claim @pool.free_segments() >= (old @pool).free_segments()
  claim if (old @pool).segment(segment).live <= footprint(size) {
    @pool.free_segments() > (old @pool).free_segments()
  }

  @pool.remove(segment, slot, size)
  @tidy_if_sparse(segment)
}

// Call this whenever a segment may have lost bytes, so that only a band's open one stays sparse.
inline fn Arena.tidy_if_sparse(edit self, segment: SegmentId) {
  proved require @pool.due(segment) is not none

  if @pool.is_sparse(segment) { @tidy(segment) }
}

fn Arena.tidy(edit self, sparse: SegmentId) {
  proved require @pool.due(sparse) is not none
  claim @slots.keeps_deadlines(old @slots) and @keeps_items(old self)
  claim @pool.free_segments() >= (old @pool).free_segments()
  claim if (old @pool).is_empty(sparse) { @pool.free_segments() > (old @pool).free_segments() }

  if @pool.is_empty(sparse) { @reclaim_empty(sparse) } else { @merge_or_reopen(sparse) }
}

// Merges a sparse segment with its band's open one. If they don't fit, the open one is more than
// half full, so the sparse one can take its place.
fn Arena.merge_or_reopen(edit self, sparse: SegmentId) {
  proved require @pool.due(sparse) is not none
  claim @slots.keeps_deadlines(old @slots) and @keeps_items(old self)
  claim @pool.free_segments() >= (old @pool).free_segments()

  end = @pool.segment(sparse).band_end
  open = @schedule.open_segment(end) else panic("the band has at least the sparse segment")
  if open == sparse { return }
  if @pool.can_merge(sparse, open) { @merge(sparse, open) } else { @schedule.reopen(end, sparse) }
}

// Moves a segment's items to another of its band, and reclaims it.
fn Arena.merge(edit self, source: SegmentId, target: SegmentId) {
  proved require @pool.due(source) is not none, @pool.due(target) is not none, source != target
  proved require @pool.segment(source).band_end == @pool.segment(target).band_end
  proved require Int(@pool.segment(source).live) + @pool.segment(target).live <= @pool.segment_size
  claim @slots.keeps_deadlines(old @slots) and @keeps_items(old self)
  claim @pool.free_segments() > (old @pool).free_segments()
  claim every id: SegmentId {
    id == source or id == target or @pool.due(id) == (old @pool).due(id)
  }

  if not @pool.can_reserve(target, @pool.segment(source).live) {
    @pool.compact(target, edit @slots, @now)
  }

  @pool.merge(source, target, edit @slots, @now)
  @reclaim_empty(source)
  if @pool.is_empty(target) { @reclaim_empty(target) }  // Every item turned out to have expired.
}

fn Arena.reclaim_empty(edit self, segment: SegmentId) {
  proved require @pool.due(segment) is not none, @pool.is_empty(segment)
  claim @keeps_items(old self) and @pool.keeps_other_segments(old @pool, segment)
  claim @pool.free_segments() == (old @pool).free_segments() + 1

  // Every member is counted, so a count of zero means that there are none.
  prove every slot: SlotId { @pool.member(segment, slot) is none } by {
    // A member would add at least a byte to the count.
    counts_its_member(@pool.segments[Int(segment)], slot)
  }

  @schedule.remove(@pool.segment(segment).band_end, segment)
  @pool.release(segment, proof_only(@slots), @now)
}

// This takes the arena's parts, since an Arena never has a segment that's overdue.
fn reclaim_ended(edit pool: Pool, edit schedule: Schedule, slots: ProofOnly<Slots>, now: Tick) {
  proved require pool.holds_all(slots, now) and agree(schedule, pool)
  claim pool.holds_all(slots, now) and agree(schedule, pool)

  // It reclaims every segment that's due, and no other.
  claim every id: SegmentId {
    pool.due(id) == if (old pool).due(id) is some(end) and now < end { some(end) } else { none }
  }

  claim every time: Tick {
    if now <= time {
      free_by(time, pool, schedule) == free_by(time, old pool, old schedule)
    }
  }

  while schedule.pop_ended(now) is some(ended) {
    invariant pool.releases_only_due(old pool, now) and agree(schedule, pool)

    spec free_before = pool.free_segments()
    for done, id in ended {
      invariant pool.free_segments() == free_before + done
      invariant pool.releases_only_due(old pool, now)
      invariant every other in ended[done..] { pool.due(other) is some(end) and end <= now }
      invariant every other: SegmentId {
        ended[done..].has(other) or schedule.due.get(other) == pool.due(other)
      }

      pool.release(id, slots, now)
    }
  }
}
