// Saves an item again under its handle. Its new version is the first `kept` bytes of the old one,
// which is none of them or all, and then the caller's bytes.
part of expiring

type SaveKind = replace | append

inline fn Arena.save(
  edit self,
  kind: SaveKind,
  handle: Handle,
  bytes: [u8],
  now: MonotonicTime,
  deadline: MonotonicTime?,
) fails SaveError {
  @expire(now)
  if not @has(handle, now) { fail :gone }

  current = @slots.deadline(handle.slot)
  until: Tick = if deadline is some(time) { to_tick(time) } else { current }
  if until < current { fail :earlier_deadline }

  block = @slots.block(handle.slot)
  kept: Size = if kind is :append { block.size } else { 0 }
  if kept + bytes.size > @pool.segment_size { fail :too_large }

  source = @pool.segment_of(block)
  if until <= @pool.segment(source).band_end
      and @pool.can_resize(source, block, kept + bytes.size) {
    @save_in_place(handle.slot, source, kept, bytes, until)
  } else {
    @save_elsewhere(handle.slot, source, kept, bytes, until)
  }
}

// Writes the new version over the old one.
inline fn Arena.save_in_place(
  edit self,
  slot: SlotId,
  segment: SegmentId,
  kept: Size,
  bytes: [u8],
  deadline: Tick,
) {
  @slots.set(slot, deadline, @pool.rewrite(segment, slot, @slots.block(slot), kept, bytes))
  if @pool.is_sparse(segment) { @tidy(segment) }
}

// Puts the new version where a new item of its size would go. If there's no such place, it takes
// the spare segment, provided that its own can be emptied in exchange.
fn Arena.save_elsewhere(
  edit self,
  slot: SlotId,
  source: SegmentId,
  kept: Size,
  bytes: [u8],
  deadline: Tick,
) fails SaveError {
  source_end = @pool.segment(source).band_end
  end = if deadline <= source_end { source_end } else { band_end(deadline, @now) }
  needed = footprint(kept + bytes.size)
  target = @make_room(end, needed) else {
    neighbors = @pool.segment(source).live - footprint(@slots.block(slot).size)
    if neighbors > 0 {
      if end != source_end or neighbors + needed > @pool.segment_size { fail :full }
      return @save_with_neighbors(slot, source, kept, bytes, deadline)
    }

    // An item that's alone can take the spare segment, since it leaves its own empty.
    @grow_band(end)
  }

  @store_again(target, slot, kept, bytes, deadline)
  if @pool.is_sparse(source) { @tidy(source) }
}

// Puts the new version in the spare segment, and has its neighbors follow it, without their holes.
// The segment that they leave becomes the spare.
fn Arena.save_with_neighbors(
  edit self,
  slot: SlotId,
  source: SegmentId,
  kept: Size,
  bytes: [u8],
  deadline: Tick,
) {
  end = @pool.segment(source).band_end
  open = @schedule.open_segment(end) else panic("the band has at least the item's segment")
  target = @grow_band(end)
  @store_again(target, slot, kept, bytes, deadline)
  @merge(source, target)

  // The band hasn't gained a segment, so it mustn't lose the room that it had for new items.
  if open != source and @pool.segment(open).used < @pool.segment(target).used {
    @schedule.reopen(end, open)
  }
}

// Puts the new version at the end of a segment, which may be the item's own, and leaves a hole
// where the old one was.
inline fn Arena.store_again(
  edit self,
  target: SegmentId,
  slot: SlotId,
  kept: Size,
  bytes: [u8],
  deadline: Tick,
) {
  block = @slots.block(slot)  // Making room may have moved it.
  @pool.remove(@pool.segment_of(block), slot, block.size)
  front = Block { address: block.address, size: u32(kept) }
  @slots.set(slot, deadline, @pool.store_joined(target, slot, front, bytes))
}
