// Saves an item again under its handle. Its new version is the first `kept` bytes of the old one,
// which is none of them or all, and then the caller's bytes.
part of expiring

type SaveKind = replace | append

inline fn Arena.save(
  edit self,
  kind: SaveKind,
  handle: Handle,
  bytes: [u8],
  now: MonotonicTime,
  deadline: MonotonicTime?,
) fails SaveError {
  @expire(now)
  if not @has(handle, now) { fail :gone }

  current = @slots.deadline(handle.slot)
  until: Tick = if deadline is some(time) { to_tick(time) } else { current }
  if until < current { fail :earlier_deadline }

  block = @slots.block(handle.slot)
  kept: Size = if kind is :append { block.size } else { 0 }
  if kept + bytes.size > @pool.segment_size { fail :too_large }

  source = @pool.segment_of(block)
  if until <= @pool.segment(source).band_end
      and @pool.can_resize(source, block, kept + bytes.size) {
    @save_in_place(handle.slot, source, kept, bytes, until)
  } else {
    @save_elsewhere(handle.slot, source, kept, bytes, until)
  }
}

// Writes the new version over the old one.
inline fn Arena.save_in_place(
  edit self,
  slot: SlotId,
  segment: SegmentId,
  kept: Size,
  bytes: [u8],
  deadline: Tick,
) {
  @slots.set(slot, deadline, @pool.rewrite(segment, slot, @slots.block(slot), kept, bytes))
  if @pool.is_sparse(segment) { @tidy(segment) }
}

// Puts the new version where a new item of its size would go.
fn Arena.save_elsewhere(
  edit self,
  slot: SlotId,
  source: SegmentId,
  kept: Size,
  bytes: [u8],
  deadline: Tick,
) fails SaveError {
  source_end = @pool.segment(source).band_end
  end = if deadline <= source_end { source_end } else { band_end(deadline, @now) }
  target = @make_room(end, footprint(kept + bytes.size)) else fail :full
  @store_again(target, slot, kept, bytes, deadline)
  if @pool.is_sparse(source) { @tidy(source) }
}

// Puts the new version at the end of a segment, which may be the item's own, and leaves a hole
// where the old one was.
inline fn Arena.store_again(
  edit self,
  target: SegmentId,
  slot: SlotId,
  kept: Size,
  bytes: [u8],
  deadline: Tick,
) {
  block = @slots.block(slot)  // Making room may have moved it.
  @pool.remove(@pool.segment_of(block), slot, block.size)
  front = Block { address: block.address, size: u32(kept) }
  @slots.set(slot, deadline, @pool.store_joined(target, slot, front, bytes))
}
