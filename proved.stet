// Laws about the package's calls. This file is only here for its proofs, and users can't import it.
import ./expiring {
  Arena, Handle, Release, free_bytes_are_the_rest, items_are_in_memory, items_never_overlap,
  released_by,
}

// `get` returns a place, so it can't have a claim of its own.
pub fn get_agrees_with_has(arena: Arena, handle: Handle, now: MonotonicTime) -> Bool {
  claim never panics
  claim result == arena.has(handle, now)

  proof items_are_in_memory(arena, handle)
  arena.get(handle, now) is not none
}

// Once the arena has reached an item's deadline, the item is gone, and Arena's claim keeps it so.
pub fn expire_at_deadline(edit arena: Arena, handle: Handle, deadline: MonotonicTime) {
  claim if (old arena).expires_at(handle, deadline) { arena.is_gone(handle) }

  arena.expire(deadline)
}

// What `keeps` means to a caller: the item reads back as it did, until its deadline.
pub proof fn a_kept_item_reads_the_same(
  before: Arena,
  after: Arena,
  handle: Handle,
  now: MonotonicTime,
) {
  require after.keeps(handle, before), after.time() <= now
  claim if before.get(handle, now) is some(bytes) {
    after.get(handle, now) is some(kept) and kept == bytes
  }
}

pub proof fn get_returns_the_contents(arena: Arena, handle: Handle, now: MonotonicTime) {
  claim if arena.get(handle, now) is some(bytes) { bytes == arena.contents(handle) }
}

// Items never overlap, so writing over one leaves every other as it was.
pub fn overwrite(edit arena: Arena, handle: Handle, new_bytes: [u8], now: MonotonicTime) {
  claim if arena.has(handle, now) { arena.contents(handle) == new_bytes }
  claim every other: Handle { other == handle or arena.keeps(other, old arena) }

  prove every other: Handle { arena.are_apart(handle, other) } by {
    items_never_overlap(arena, handle, other)
  }

  if edit arena.get(handle, now) is some(bytes) { bytes.copy_from(new_bytes) }
}

// At any time, what's free is just what the forecast said would be: no more, and no less.
pub fn the_forecast_comes_true(edit arena: Arena, time: MonotonicTime) -> List<Release> {
  claim if (old arena).time() <= time {
    arena.free_bytes() == (old arena).free_bytes() + released_by(time, result)
  }

  claim every release in result {
    if release.at == arena.time() { arena.free_bytes() == release.free_bytes }
  }

  forecast = arena.forecast()
  arena.expire(time)
  forecast
}

// No segment is ever lost: once everything has expired, the whole arena is free.
pub fn expire_everything(edit arena: Arena, segment_count: Int, segment_size: Int) {
  proved require arena.has_capacity(segment_count, segment_size)
  claim arena.free_bytes() == segment_count * segment_size

  arena.expire(MonotonicTime.distant_future())
  prove arena.segments_in_use() == 0
  proof free_bytes_are_the_rest(arena, segment_count, segment_size)
}

// An allocation that waits until `available_at` is never refused for lack of space.
pub fn allocate_when_available(
  edit arena: Arena,
  bytes: [u8],
  deadline: MonotonicTime,
  now: MonotonicTime,
) -> Handle? {
  claim never fails :full

  time = try arena.available_at(bytes.size, now)
  arena.allocate(bytes, deadline, time)
}
