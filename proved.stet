// Laws about the package's calls. This file is only here for its proofs, and users can't import it.
import ./expiring {
  Arena, Handle, Release, free_bytes_are_the_rest, free_space_only_grows, items_are_in_memory,
  items_fit_their_segments, items_never_overlap, released_by,
}

// `get` returns a place, so it can't have a claim of its own.
pub fn get_agrees_with_has(arena: Arena, handle: Handle, now: MonotonicTime) -> Bool {
  claim never panics
  claim result == arena.has(handle, now)

  proof items_are_in_memory(arena, handle)  // So taking its bytes can't panic.
  arena.get(handle, now) is not none
}

// Once the arena has reached an item's deadline, the item is gone, and Arena's claim keeps it so.
pub fn expire_at_deadline(edit arena: Arena, handle: Handle, deadline: MonotonicTime) {
  claim if (old arena).expires_at(handle, deadline) { arena.is_gone(handle) }

  arena.expire(deadline)
}

// What `keeps` means to a caller: the item reads back as it did, until its deadline.
pub proof fn a_kept_item_reads_the_same(
  before: Arena,
  after: Arena,
  handle: Handle,
  now: MonotonicTime,
) {
  require after.keeps(handle, before), after.time() <= now
  claim if before.get(handle, now) is some(bytes) {
    after.get(handle, now) is some(kept) and kept == bytes
  }
}

pub proof fn get_returns_the_contents(arena: Arena, handle: Handle, now: MonotonicTime) {
  claim if arena.get(handle, now) is some(bytes) { bytes == arena.contents(handle) }
}

// Items never overlap, so writing over one leaves every other as it was.
pub fn overwrite(edit arena: Arena, handle: Handle, new_bytes: [u8], now: MonotonicTime) {
  claim if arena.has(handle, now) { arena.contents(handle) == new_bytes }
  claim every other: Handle { other == handle or arena.keeps(other, old arena) }

  prove every other: Handle { arena.are_apart(handle, other) } by {
    items_never_overlap(arena, handle, other)
  }

  if edit arena.get(handle, now) is some(bytes) { bytes.copy_from(new_bytes) }
}

// At any time, what's free is just what the forecast said would be: no more, and no less.
pub fn the_forecast_comes_true(edit arena: Arena, time: MonotonicTime) -> List<Release> {
  claim if (old arena).time() <= time {
    arena.free_bytes() == (old arena).free_bytes() + released_by(time, result)
  }

  claim every release in result {
    if release.at == arena.time() { arena.free_bytes() == release.free_bytes }
  }

  forecast = arena.forecast()
  arena.expire(time)
  forecast
}

// No segment is ever lost: once everything has expired, the whole arena is free.
pub fn expire_everything(edit arena: Arena, segment_count: Int, segment_size: Int) {
  proved require arena.has_capacity(segment_count, segment_size)
  claim arena.free_bytes() == segment_count * segment_size

  arena.expire(MonotonicTime.distant_future())
  prove arena.segments_in_use() == 0  // Every band has ended.
  proof free_bytes_are_the_rest(arena, segment_count, segment_size)
}

// An allocation that waits until `available_at` is never refused for lack of space.
pub fn allocate_when_available(
  edit arena: Arena,
  bytes: [u8],
  deadline: MonotonicTime,
  now: MonotonicTime,
) -> Handle? {
  claim never fails :full

  time = try arena.available_at(bytes.size, now)
  arena.allocate(bytes, deadline, time)
}

// What a save means to a caller: at any later time, the handle reads exactly the new bytes if the
// deadline hasn't come, and nothing if it has.
pub fn replace_and_read(
  edit arena: Arena,
  handle: Handle,
  bytes: [u8],
  deadline: MonotonicTime?,
  later: MonotonicTime,
  now: MonotonicTime,
) -> List<u8>? {
  claim if succeeds {
    (deadline else (old arena).deadline(handle, now)) is some(until)
      and if later < until { result is some(found) and found == bytes } else { result is none }
  }

  if deadline is some(until) {
    arena.replace_until(handle, bytes, until, now)
  } else {
    arena.replace(handle, bytes, now)
  }

  arena.get(handle, later)?.list()
}

pub fn append_adds_to_the_end(
  edit arena: Arena,
  handle: Handle,
  bytes: [u8],
  deadline: MonotonicTime?,
  now: MonotonicTime,
) {
  claim if (old arena).get(handle, now) is some(before) {
    arena.get(handle, now) is some(after)
      and after == if succeeds { before + bytes } else { before }
  } else {
    fails :gone and not arena.has(handle, now)
  }

  if deadline is some(until) {
    arena.append_until(handle, bytes, until, now)
  } else {
    arena.append(handle, bytes, now)
  }
}

// However full the arena is, a save that's no larger and stays in its band is never refused.
pub fn shrink(
  edit arena: Arena,
  handle: Handle,
  bytes: [u8],
  deadline: MonotonicTime,
  now: MonotonicTime,
) {
  proved require arena.deadline(handle, now) is some(current) and current <= deadline
  proved require arena.due(handle) is some(band_end) and deadline <= band_end
  proved require bytes.size <= arena.contents(handle).size
  claim succeeds and arena.due(handle) == (old arena).due(handle)

  arena.replace_until(handle, bytes, deadline, now) catch error {
    proof items_fit_their_segments(arena, handle)
    fail error
  }
}

// Nor is one that's no larger and gives no deadline.
pub fn shrink_without_postponing(
  edit arena: Arena,
  handle: Handle,
  bytes: [u8],
  now: MonotonicTime,
) {
  proved require arena.has(handle, now), bytes.size <= arena.contents(handle).size
  claim succeeds

  proof items_fit_their_segments(arena, handle)
  arena.replace(handle, bytes, now)
}

// A save leaves its item's space due when it was, or soon after the new deadline.
pub fn postpone(
  edit arena: Arena,
  handle: Handle,
  bytes: [u8],
  deadline: MonotonicTime,
  now: MonotonicTime,
) {
  claim if succeeds {
    arena.due(handle) == (old arena).due(handle) or arena.returns_space_soon_after(handle, deadline)
  }

  arena.replace_until(handle, bytes, deadline, now)
}

// A save that waits until `available_at` is never refused for lack of space.
pub fn save_when_available(
  edit arena: Arena,
  handle: Handle,
  bytes: [u8],
  deadline: MonotonicTime?,
  now: MonotonicTime,
) {
  claim never fails :full

  if arena.available_at(bytes.size, now) is some(time) {
    // The save happens at the arena's own time, if that's later.
    proof free_space_only_grows(arena, time, max(time, arena.time()))
    if deadline is some(until) {
      arena.replace_until(handle, bytes, until, time)
    } else {
      arena.replace(handle, bytes, time)
    }
  }
}

// What a clear means to a caller: nothing can be read, and all the space is there at once.
pub fn clear_leaves_nothing(edit arena: Arena, segment_count: Size, segment_size: Size) {
  proved require arena.has_capacity(segment_count, segment_size)
  claim every handle: Handle {
    every now: MonotonicTime { arena.get(handle, now) is none }
  }

  claim arena.free_bytes() == segment_count * segment_size
  claim arena.forecast().is_empty()

  arena.clear()
}

// After a clear there's room for any item, and no earlier handle can read it.
pub fn clear_and_allocate(
  edit arena: Arena,
  bytes: [u8],
  deadline: MonotonicTime,
  now: MonotonicTime,
) -> Handle {
  claim never fails :full
  claim every earlier: Handle {
    if (old arena).has(earlier, now) or (old arena).is_gone(earlier) { not arena.has(earlier, now) }
  }

  arena.clear()
  arena.allocate(bytes, deadline, now)
}
