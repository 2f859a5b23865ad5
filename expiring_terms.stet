// The terms that the arena's claims are written in. Nothing here is compiled.
part of expiring

// The latest time that a call which edits the arena was given.
pub spec fn Arena.time(self) -> MonotonicTime { to_time(@now) }

pub spec fn Arena.has_capacity(self, segment_count: Int, segment_size: Int) -> Bool {
  @pool.segment_count == segment_count and @pool.segment_size == segment_size
}

pub spec fn Arena.segments_in_use(self) -> Int { @pool.count_in_use(@pool.segments.size) }

// The item has this deadline, which the arena hasn't reached yet.
pub spec fn Arena.expires_at(self, handle: Handle, deadline: MonotonicTime) -> Bool {
  @slots.deadline_of(handle) == to_tick(deadline) and @now < to_tick(deadline)
}

// The item has been freed, or the arena has reached its deadline.
pub spec fn Arena.is_gone(self, handle: Handle) -> Bool {
  @slots.has_issued(handle) and (@slots.deadline_of(handle) else 0) <= @now
}

// Unless the arena has reached its deadline, an item that `before` had still has the same deadline
// and bytes, and its space is due back at the same time.
pub spec fn Arena.keeps(self, handle: Handle, before: Arena) -> Bool {
  if before.slots.deadline_of(handle) is some(deadline) and @now < deadline {
    @slots.deadline_of(handle) == deadline
      and @pool.keeps_item(handle.slot, @slots, before.pool, before.slots)
  }
}

// The bytes that `get` returns, while the item can be read.
pub spec fn Arena.contents(self, handle: Handle) -> [u8] { @pool.contents(handle.slot, @slots) }

// If these are two readable items, they share no byte of memory.
pub spec fn Arena.are_apart(self, a: Handle, b: Handle) -> Bool {
  if a != b and @now < (@slots.deadline_of(a) else 0) and @now < (@slots.deadline_of(b) else 0) {
    pool.ends_before(a.slot, b.slot, @slots) or pool.ends_before(b.slot, a.slot, @slots)
  }
}

// When a readable item's segment is to be reclaimed.
pub spec fn Arena.due(self, handle: Handle) -> MonotonicTime? {
  to_time(try @pool.due(@pool.home(handle.slot, @slots)))
}

pub spec fn Arena.returns_space_soon_after(self, handle: Handle, deadline: MonotonicTime) -> Bool {
  @is_due_soon_after(handle.slot, to_tick(deadline))
}

// The contract of all four saves. `before` was asked to give the item the bytes `saved`, and any
// new deadline. `refusal` is the error that the save failed with, or none if it succeeded.
pub spec fn Arena.obeys_save_contract(
  self,
  before: Arena,
  handle: Handle,
  saved: [u8],
  deadline: MonotonicTime?,
  now: MonotonicTime,
  refusal: SaveError?,
) -> Bool {
  is_right_answer = if before.reason_to_refuse(handle, saved.size, deadline, now) is some(reason) {
    refusal == reason
  } else if refusal is some(error) {
    error is :full
      and @is_too_full_to_save(handle, saved.size, deadline)
      and before.free_bytes_at(@time()) <= 0
  } else {
    true
  }

  is_all_or_nothing = if refusal is none {
    @has_saved(handle, saved, deadline, before) and @changes_only(handle, before)
  } else {
    identical(self, before.expired(now)) and @changes_only(none, before)
  }

  is_right_answer and is_all_or_nothing and @now == max(before.now, to_tick(now))
}

// The first reason, other than a lack of room, to refuse a save that gives an item this size.
pub spec fn Arena.reason_to_refuse(
  self,
  handle: Handle,
  size: Int,
  deadline: MonotonicTime?,
  now: MonotonicTime,
) -> SaveError? {
  current = @slots.deadline_of(handle) else 0
  if current <= max(@now, to_tick(now)) { return :gone }
  if deadline is some(time) and to_tick(time) < current { return :earlier_deadline }
  if size > @pool.segment_size { :too_large } else { none }
}

// The deadline that a save asks for, which is the item's own if it gives none.
spec fn Arena.deadline_asked(self, handle: Handle, deadline: MonotonicTime?) -> Tick {
  if deadline is some(time) {
    to_tick(time)
  } else {
    Tick.of(@slots.deadline_of(handle) else 0) else 0
  }
}

// Since `before`, the item has been given just these bytes, and the deadline that was asked for,
// and is in the band for that deadline.
pub spec fn Arena.has_saved(
  self,
  handle: Handle,
  bytes: [u8],
  deadline: MonotonicTime?,
  before: Arena,
) -> Bool {
  until = before.deadline_asked(handle, deadline)
  identical(@contents(handle), bytes)
    and @slots.deadline_of(handle) == until
    and @now < until
    and @band_of(handle.slot)
      == if before.band_of(handle.slot) is some(end) and until <= end {
        end
      } else {
        band_end(until, @now)
      }
}

// No segment is free, and neither the item's own segment nor an open one is any help.
pub spec fn Arena.is_too_full_to_save(
  self,
  handle: Handle,
  size: Int,
  deadline: MonotonicTime?,
) -> Bool {
  @free_bytes() <= 0 and not @has_room_to_save(handle.slot, size, @deadline_asked(handle, deadline))
}

// What the arena would be after `expire`.
pub spec fn Arena.expired(self, now: MonotonicTime) -> Arena {
  var after = self
  after.expire(now)
  after
}

// Since `before`, no handle has been issued, and no item but this one has changed or come back.
pub spec fn Arena.changes_only(self, handle: Handle?, before: Arena) -> Bool {
  every other: Handle {
    @slots.has_issued(other) == before.slots.has_issued(other)
      and (other == handle or (@keeps(other, before) and @slots.is_no_later(other, before.slots)))
  }
}

// How much will be free at this time, by the schedule. `forecast` claims to report this, and
// `expire` claims that it comes true.
pub spec fn Arena.free_bytes_at(self, time: MonotonicTime) -> Int {
  free_by(to_tick(time), @pool, @schedule) * @pool.segment_size
}

// How much a forecast says will have come back by this time.
pub spec fn released_by(time: MonotonicTime, releases: [Release]) -> Int {
  releases.sum(release => if release.at <= time { release.bytes } else { 0 })
}

// This much is free now, or is what the forecast gives for some release at or before this time.
spec fn Arena.is_in_forecast(
  self,
  time: MonotonicTime,
  free_bytes: Int,
  releases: [Release],
) -> Bool {
  free_bytes == @free_bytes()
    or any release in releases { release.at <= time and release.free_bytes == free_bytes }
}

// How many segments are free, or due by this time.
spec fn free_by(time: Tick, pool: Pool, schedule: Schedule) -> Int {
  pool.free_segments() + schedule.count_due(time)
}

// The schedule has just the segments that are in use, each in its own band.
spec fn agree(schedule: Schedule, pool: Pool) -> Bool {
  every id: SegmentId { schedule.due.get(id) == pool.due(id) }
}

// Since `before`, the items of other bands have stayed where they were.
spec fn Arena.moves_only_within(self, before: Arena, end: Tick) -> Bool {
  every slot: SlotId {
    home = before.pool.home(slot, before.slots)
    if before.pool.due(home) is some(due) and due != end {
      @slots.is_same_at(Int(slot), before.slots) and @pool.due(home) == due
    }
  }
}

// Since `before`, no readable item's bytes or band have changed.
spec fn Arena.keeps_items(self, before: Arena) -> Bool {
  every slot: SlotId { @keeps_slot(slot, before) }
}

spec fn Arena.keeps_slot(self, slot: SlotId, before: Arena) -> Bool {
  if before.slots.has_item(slot, @now) { @pool.keeps_item(slot, @slots, before.pool, before.slots) }
}

// The item's segment is due at most an eighth of its remaining lifetime after this deadline.
spec fn Arena.is_due_soon_after(self, slot: SlotId, deadline: Tick) -> Bool {
  @pool.due(@pool.home(slot, @slots)) is some(due) and due <= deadline + (deadline - @now) / 8
}

// Since `before`, the item has been given this deadline, and these bytes after its first `kept`. No
// other readable item has changed.
spec fn Arena.has_new_version(
  self,
  slot: SlotId,
  kept: Size,
  bytes: [u8],
  deadline: Tick,
  before: Arena,
) -> Bool {
  @slots.changes_one_deadline(before.slots, slot, deadline)
    and identical(
      @pool.contents(slot, @slots),
      before.pool.contents(slot, before.slots).first_items(kept) + bytes,
    )
    and every other: SlotId { other == slot or @keeps_slot(other, before) }
}

// When an item's band ends.
spec fn Arena.band_of(self, slot: SlotId) -> Tick? { @pool.due(@pool.home(slot, @slots)) }

// The end of the band that a save with this deadline leaves a readable item in.
spec fn Arena.band_after_save(self, slot: SlotId, deadline: Tick) -> Tick {
  end = @band_of(slot) else 0
  if max(end, @now) < deadline { band_end(deadline, @now) } else { end }
}

// The cases in which a save needs no free segment.
spec fn Arena.has_room_to_save(self, slot: SlotId, size: Int, deadline: Tick) -> Bool {
  end = @band_after_save(slot, deadline)
  neighbors = @pool.live(@pool.home(slot, @slots)) - pool.footprint_of(slot, @slots)
  neighbors == 0
    or (@band_of(slot) == end and neighbors + max(size, 1) <= @pool.segment_size)
    or @has_open_room(end, max(size, 1))
}

// The band's open segment would take a new item with this footprint.
spec fn Arena.has_open_room(self, end: Tick, bytes: Int) -> Bool {
  open = @schedule.listed(end).last() else return false
  books = @pool.segments.get(Int(open)) else return false
  taken = if 2 * Int(books.live) < @pool.segment_size { books.live } else { books.used }
  taken + bytes <= @pool.segment_size
}
