// Saves an item again under its handle. Its new version is the first `kept` bytes of the old one,
// which is none of them or all, and then the caller's bytes.
part of expiring

type SaveKind = replace | append

inline fn Arena.save(
  edit self,
  kind: SaveKind,
  handle: Handle,
  bytes: [u8],
  deadline: MonotonicTime?,
  now: MonotonicTime,
) fails SaveError {
  spec saved = if kind is :append { (old self).contents(handle) + bytes } else { bytes }
  spec refusal = if fails error { some(error) } else { none }

  claim @obeys_save_contract(old self, handle, saved, deadline, now, refusal)
  claim @pool.free_segments() >= min((old @pool).free_segments(), 0)

  @expire(now)
  if not @has(handle, now) { fail :gone }

  current = @slots.deadline(handle.slot)
  until: Tick = if deadline is some(time) { to_tick(time) } else { current }
  if until < current { fail :earlier_deadline }

  proof pool.contents_fill_the_block(@pool, handle.slot, @slots)
  block = @slots.block(handle.slot)
  kept: Size = if kind is :append { block.size } else { 0 }
  if kept + bytes.size > @pool.segment_size { fail :too_large }

  source = @pool.segment_of(block)
  if until <= @pool.segment(source).band_end
      and @pool.can_resize(source, block, kept + bytes.size) {
    @save_in_place(handle.slot, source, block, kept, bytes, until)
  } else {
    @save_elsewhere(handle.slot, source, kept, bytes, until)
  }
}

// Writes the new version over the old one.
inline fn Arena.save_in_place(
  edit self,
  slot: SlotId,
  segment: SegmentId,
  previous: Block,
  kept: Size,
  bytes: [u8],
  deadline: Tick,
) {
  proved require @pool.lives_in(segment, slot, @slots, @now), kept <= @slots.size_at(Int(slot))
  proved require @pool.due(segment) is some(end) and @now < deadline <= end
  proved require previous == @slots.block(slot),
    @pool.can_resize(segment, previous, kept + bytes.size)
  claim @has_new_version(slot, kept, bytes, deadline, old self)
  claim @band_of(slot) == (old self).band_of(slot)
  claim @pool.free_segments() >= (old @pool).free_segments()

  block = @pool.rewrite(segment, slot, previous, kept, bytes)
  proof pool.rewriting_keeps_other_items(old @pool, @pool, segment, slot, block, @slots)
  @slots.set(slot, deadline, block)
  @tidy_if_sparse(segment)
}

// Puts the new version where a new item of its size would go. If there's no such place, it takes
// the spare segment, provided that its own can be emptied in exchange.
fn Arena.save_elsewhere(
  edit self,
  slot: SlotId,
  source: SegmentId,
  kept: Size,
  bytes: [u8],
  deadline: Tick,
) fails SaveError {
  proved require @pool.lives_in(source, slot, @slots, @now), kept <= @slots.size_at(Int(slot))
  proved require @now < deadline, kept + bytes.size <= @pool.segment_size
  claim if succeeds {
    @has_new_version(slot, kept, bytes, deadline, old self)
      and @band_of(slot) == (old self).band_after_save(slot, deadline)
  } else {
    fails :full
      and identical(self, old self)
      and @pool.free_segments() <= 0
      and not @has_room_to_save(slot, kept + bytes.size, deadline)
  }

  claim @pool.free_segments() >= min((old @pool).free_segments(), 0)

  source_end = @pool.segment(source).band_end
  end = if deadline <= source_end { source_end } else { band_end(deadline, @now) }
  needed = footprint(kept + bytes.size)
  target = @make_room_to_move(slot, source, end, needed) else {
    if end != source_end or @neighbor_bytes(slot, source) + needed > @pool.segment_size {
      fail :full
    }

    return @save_with_neighbors(slot, source, kept, bytes, deadline)
  }

  proof pool.contents_fill_the_block(old @pool, slot, old @slots)
  left = @store_again(target, slot, kept, bytes, deadline)
  @tidy_if_sparse(left)
}

// Puts the new version in the spare segment, and has its neighbors follow it, without their holes.
// The segment that they leave becomes the spare.
fn Arena.save_with_neighbors(
  edit self,
  slot: SlotId,
  source: SegmentId,
  kept: Size,
  bytes: [u8],
  deadline: Tick,
) {
  proved require @pool.lives_in(source, slot, @slots, @now), kept <= @slots.size_at(Int(slot))
  proved require @pool.due(source) is some(due) and @now < deadline <= due
  proved require kept + bytes.size <= @pool.segment_size
  proved require @pool.live(source) - pool.footprint_of(slot, @slots) + max(kept + bytes.size, 1)
    <= @pool.segment_size
  claim @has_new_version(slot, kept, bytes, deadline, old self)
  claim @band_of(slot) == (old self).band_of(slot)
  claim @pool.free_segments() >= (old @pool).free_segments()

  end = @pool.segment(source).band_end
  open = @schedule.open_segment(end) else panic("the band has at least the item's segment")
  target = @grow_band(end)
  left = @store_again(target, slot, kept, bytes, deadline)
  @merge(left, target)

  // The band hasn't gained a segment, so it mustn't lose the room that it had for new items.
  if open != source and @pool.segment(open).used < @pool.segment(target).used {
    @schedule.reopen(end, open)
  }
}

// Puts the new version at the end of a segment, which may be the item's own, and leaves a hole
// where the old one was. Returns the segment that has the hole.
inline fn Arena.store_again(
  edit self,
  target: SegmentId,
  slot: SlotId,
  kept: Size,
  bytes: [u8],
  deadline: Tick,
) -> SegmentId {
  proved require @slots.has_item(slot, @now), kept <= @slots.size_at(Int(slot))
  proved require @pool.due(target) is some(end) and @now < deadline <= end
  proved require @pool.can_reserve(target, footprint(kept + bytes.size))
  claim @has_new_version(slot, kept, bytes, deadline, old self)
  claim result == (old @pool).home(slot, old @slots) and @pool.home(slot, @slots) == target
  claim @pool.uses_same_segments(old @pool)
  claim if result != target {
    @pool.live(result) == (old @pool).live(result) - pool.footprint_of(slot, old @slots)
      and @pool.live(target) == (old @pool).live(target) + max(kept + bytes.size, 1)
  }

  previous = @slots.block(slot)  // Making room may have moved it.
  source = @pool.segment_of(previous)
  front = Block { ..previous, size: u32(kept) }
  proof pool.front_starts_the_contents(@pool, slot, @slots, front)
  @pool.remove(source, slot, previous.size)
  block = @pool.store_joined(target, slot, front, bytes)
  proof pool.storing_keeps_items(old @pool, @pool, target, @slots)
  @slots.set(slot, deadline, block)
  source
}
