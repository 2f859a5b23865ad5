// Lemmas for the arena's claims, and for the laws in proved.stet.
part of expiring

internal proof fn free_space_only_grows(
  arena: Arena,
  earlier: MonotonicTime,
  later: MonotonicTime,
) {
  require earlier <= later
  claim arena.free_bytes() <= arena.free_bytes_at(earlier) <= arena.free_bytes_at(later)

  schedule.more_is_due_later(arena.schedule, to_tick(earlier), to_tick(later))
}

internal proof fn items_never_overlap(arena: Arena, a: Handle, b: Handle) {
  claim arena.are_apart(a, b)

  // The pool holds every readable item.
  pool.held_blocks_are_apart(arena.pool, a.slot, b.slot, arena.slots)
}

internal proof fn items_are_in_memory(arena: Arena, handle: Handle) {
  spec index = Int(handle.slot)

  claim if arena.slots.has_item(handle.slot, arena.now) {
    arena.pool.is_in_memory(arena.slots.address_at(index), arena.slots.size_at(index))
  }
}

internal proof fn items_fit_their_segments(arena: Arena, handle: Handle) {
  claim if arena.slots.has_item(handle.slot, arena.now) {
    arena.contents(handle).size == arena.slots.size_at(Int(handle.slot))
      and arena.contents(handle).size <= arena.pool.segment_size
  }
}

// What's free is the capacity that was asked for, less the segments in use.
pub proof fn free_bytes_are_the_rest(arena: Arena, segment_count: Int, segment_size: Int) {
  require arena.has_capacity(segment_count, segment_size)
  claim arena.free_bytes() == (segment_count - arena.segments_in_use()) * segment_size

  pool.free_segments_are_the_rest(arena.pool)
}
