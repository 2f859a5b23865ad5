// An allocator for bytes whose expiry is known when they're stored, such as unfinished forms.
//
// Each item is appended to a segment that it shares with items that expire at about the same time,
// and a segment is reclaimed whole, without visiting its items.
//
// The arena has no clock, so calls take the current time as `now`. Each call that edits the arena
// first reclaims what's due, even if it then fails. A `now` that's earlier than one that such a
// call was given counts as that later time. A call that also takes a deadline takes that first.

pub module

part placement, saves, expiring_terms, proofs/expiring

import ./bands { Tick, band_end, to_tick, to_time }
import ./growth
import ./pool { Pool, footprint }
import ./schedule { Schedule }
import ./segment { counts_its_member }
import ./slots { Block, SegmentId, SlotId, Slots }

// Refers to an item wherever it moves, and finds nothing once the item has expired or been freed.
// It takes eight bytes. Use it only with the arena that it came from.
pub type Handle = slots.Handle

pub type SegmentCount = pool.SegmentCount
pub type SegmentSize = pool.SegmentSize

pub type AllocateError = deadline_passed | too_large | full | out_of_handles

pub AllocateError is Shown {
  fn text(self) -> Text {
    match self {
      :deadline_passed => "the deadline has already passed"
      :too_large => "the item is larger than the arena's segment_size"
      :full => "all segments that the arena's segment_count allows are in use"
      :out_of_handles => "all of the arena's 2^32 handle slots are in use"
    }
  }
}

pub type ExtendError = gone | earlier_deadline | full

pub ExtendError is Shown {
  fn text(self) -> Text {
    match self {
      :gone => "the item has expired or been freed"
      :earlier_deadline => "the new deadline is earlier than the item's current one"
      :full => AllocateError.full.text()
    }
  }
}

pub type SaveError = gone | earlier_deadline | too_large | full

pub SaveError is Shown {
  fn text(self) -> Text {
    match self {
      :gone => ExtendError.gone.text()
      :earlier_deadline => ExtendError.earlier_deadline.text()
      :too_large => AllocateError.too_large.text()
      :full => AllocateError.full.text()
    }
  }
}

// A line of the forecast: this many `bytes` come back `at` that time, which makes `free_bytes` in
// all.
pub data Release { at: MonotonicTime, bytes: Int, free_bytes: Int }

pub type Arena {
  pool: Pool,
  slots: Slots,
  schedule: Schedule,
  now: Tick = 0,  // Every band that ends at or before this time has been reclaimed.
}
  // A vacant slot's deadline reads as the epoch, so that has to be in the past.
  claim @slots.epoch <= @now

  // Each readable item has a block of its own, which is counted, in a segment that's in use and
  // isn't due before the item's deadline.
  claim @pool.holds_all(@slots, @now)

  // The schedule has just the segments that are in use.
  claim agree(@schedule, @pool)

  // No segment is still in use once it's due.
  claim every id: SegmentId {
    if @pool.due(id) is some(due) { @now < due }
  }

  // No call changes the capacity.
  claim every pub method except [get] {
    @has_capacity(old @pool.segment_count, old @pool.segment_size)
  }

  // No call keeps the spare segment, so the arena never holds more than its capacity.
  claim every pub method except [get] {
    if (old @pool).free_segments() >= 0 { @pool.free_segments() >= 0 }
  }

  // No call but `clear` loses or alters an item. `free`, `extend` and the saves claim that of all
  // items but their own.
  claim every pub method except [
    get,
    free,
    extend,
    replace,
    replace_until,
    append,
    append_until,
    clear,
  ] {
    every any_handle: Handle { @keeps(any_handle, old self) }
  }

  // Only `extend` and the saves make a deadline later.
  claim every pub method except [get, extend, replace, replace_until, append, append_until] {
    every any_handle: Handle { @slots.is_no_later(any_handle, old @slots) }
  }

  // No call brings back an item that has expired or been freed.
  claim every pub method except [get] {
    every any_handle: Handle {
      if (old self).is_gone(any_handle) { @is_gone(any_handle) }
    }
  }

// Makes an arena that holds at most segment_count * segment_size bytes of items.
pub fn Arena.new(segment_count: SegmentCount, segment_size: SegmentSize = 65_536) -> Arena {
  claim result.has_capacity(segment_count, segment_size)
  claim result.free_bytes() == segment_count * segment_size
  claim result.time() == MonotonicTime.distant_past()

  Arena {
    pool: Pool.new(segment_count, segment_size),
    slots: Slots.new(likely_size: growth.likely_size(segment_count * segment_size)),
    schedule: Schedule.new(),
  }
}

// Stores a copy of the bytes, which can be read until just before the deadline.
pub fn Arena.allocate(edit self, bytes: [u8], deadline: MonotonicTime, now: MonotonicTime) -> Handle
    fails AllocateError {
  claim if succeeds { @get(result, now) is some(stored) and stored == bytes }
  claim if succeeds {
    @expires_at(result, deadline) and not (old @slots).has_issued(result)
  }

  claim if succeeds { @returns_space_soon_after(result, deadline) }
  claim (fails :deadline_passed) == (deadline <= now or to_tick(deadline) <= old @now)
  claim if fails :out_of_handles { @slots.is_at_limit() }
  claim if fails :too_large { bytes.size > @pool.segment_size }
  claim if fails :full {
    @free_bytes() <= 0 and (old self).free_bytes_at(@time()) <= 0
  }

  claim @now == max(old @now, to_tick(now))

  @expire(now)
  until = to_tick(deadline)
  if until <= @now { fail :deadline_passed }
  if bytes.size > @pool.segment_size { fail :too_large }

  segment = @make_room(band_end(until, @now), footprint(bytes.size)) else fail :full
  handle = @slots.add(@now) else {
    if @pool.is_empty(segment) { @reclaim_empty(segment) }  // It was only taken for this item.
    fail :out_of_handles
  }

  @store(segment, handle.slot, bytes, until)
  handle
}

// Returns an item's bytes without copying them, or none if it has expired or been freed. Write
// "if edit arena.get(handle, now) is some(bytes)" to change them in place.
pub inline fn Arena.get(self, handle: Handle, now: MonotonicTime) -> edit [u8]? {
  if @has(handle, now) { @pool.bytes(@slots.block(handle.slot)) } else { none }
}

// Says whether an item can still be read.
pub inline fn Arena.has(self, handle: Handle, now: MonotonicTime) -> Bool {
  claim never panics
  claim if @is_gone(handle) { not result }
  claim every deadline: MonotonicTime {
    if @expires_at(handle, deadline) { result == (now < deadline) }
  }

  @slots.is_live(handle, max(@now, to_tick(now)))
}

// Returns an item's deadline, or none if it has expired or been freed.
pub fn Arena.deadline(self, handle: Handle, now: MonotonicTime) -> MonotonicTime? {
  claim if result is some(deadline) {
    @expires_at(handle, deadline) and now < deadline
  } else {
    not @has(handle, now)
  }

  if @has(handle, now) { to_time(@slots.deadline(handle.slot)) } else { none }
}

// Frees an item before its deadline. Returns false if it had already expired or been freed. If that
// leaves its segment less than half full, the segment may be merged with another.
pub fn Arena.free(edit self, handle: Handle, now: MonotonicTime) -> ignorable Bool {
  claim result == (old self).has(handle, now)
  claim if result { @is_gone(handle) }
  claim every other: Handle { other == handle or @keeps(other, old self) }
  claim @now == max(old @now, to_tick(now))

  @expire(now)
  if not @has(handle, now) { return false }

  block = @slots.block(handle.slot)
  @slots.free(handle.slot)
  @vacate(@pool.segment_of(block), handle.slot, block.size)
  true
}

// Postpones an item's deadline. The item moves if it would outlive its band, and keeps its handle.
// After a failure, the item is as it was.
pub fn Arena.extend(edit self, handle: Handle, deadline: MonotonicTime, now: MonotonicTime)
    fails ExtendError {
  claim (fails :gone) == not (old self).has(handle, now)
  claim (fails :earlier_deadline)
    == ((old self).deadline(handle, now) is some(current) and deadline < current)
  claim if fails :full {
    @free_bytes() <= 0 and (old self).free_bytes_at(@time()) <= 0
  }

  claim if succeeds { @expires_at(handle, deadline) }
  claim if succeeds {
    @due(handle) == (old self).due(handle) or @returns_space_soon_after(handle, deadline)
  }

  claim every other: Handle {
    (succeeds and other == handle) or @slots.is_no_later(other, old @slots)
  }

  claim if succeeds { identical(@contents(handle), (old self).contents(handle)) }
  claim every other: Handle { (succeeds and other == handle) or @keeps(other, old self) }
  claim @now == max(old @now, to_tick(now))

  @expire(now)
  until = to_tick(deadline)
  if not @has(handle, now) { fail :gone }
  if until < @slots.deadline(handle.slot) { fail :earlier_deadline }

  block = @slots.block(handle.slot)
  segment = @pool.segment_of(block)
  if until <= @pool.segment(segment).band_end {
    @slots.set(handle.slot, until, block)
  } else {
    @move_to_band(handle.slot, segment, until)
  }
}

// Gives an item new bytes, of any size up to a segment's. It keeps its handle and its deadline.
// After a failure, the item is as it was.
pub fn Arena.replace(edit self, handle: Handle, bytes: [u8], now: MonotonicTime) fails SaveError {
  spec refusal = if fails error { some(error) } else { none }

  claim @obeys_save_contract(old self, handle, bytes, none, now, refusal)

  @save(:replace, handle, bytes, none, now)
}

// Does what `replace` does, and postpones the item's deadline too.
pub fn Arena.replace_until(
  edit self,
  handle: Handle,
  bytes: [u8],
  deadline: MonotonicTime,
  now: MonotonicTime,
) fails SaveError {
  spec refusal = if fails error { some(error) } else { none }

  claim @obeys_save_contract(old self, handle, bytes, deadline, now, refusal)

  @save(:replace, handle, bytes, deadline, now)
}

// Adds bytes to the end of an item, and is otherwise like `replace`.
pub fn Arena.append(edit self, handle: Handle, bytes: [u8], now: MonotonicTime) fails SaveError {
  spec saved = (old self).contents(handle) + bytes
  spec refusal = if fails error { some(error) } else { none }

  claim @obeys_save_contract(old self, handle, saved, none, now, refusal)

  @save(:append, handle, bytes, none, now)
}

// Does what `append` does, and postpones the item's deadline too.
pub fn Arena.append_until(
  edit self,
  handle: Handle,
  bytes: [u8],
  deadline: MonotonicTime,
  now: MonotonicTime,
) fails SaveError {
  spec saved = (old self).contents(handle) + bytes
  spec refusal = if fails error { some(error) } else { none }

  claim @obeys_save_contract(old self, handle, saved, deadline, now, refusal)

  @save(:append, handle, bytes, deadline, now)
}

// Reclaims the segments of every band that has ended, with the same work for each segment however
// many items it holds.
pub inline fn Arena.expire(edit self, now: MonotonicTime) {
  claim @now == max(old @now, to_tick(now))
  claim every handle: Handle {
    @slots.deadline_of(handle) == (old @slots).deadline_of(handle)
  }

  claim @slots.keeps_deadlines(old @slots)
  claim @keeps_items(old self)

  // Just what was scheduled is free now, and the rest of the schedule stands.
  claim @free_bytes() == (old self).free_bytes_at(@time())
  claim every later: MonotonicTime {
    if @time() <= later { @free_bytes_at(later) == (old self).free_bytes_at(later) }
  }

  @now = max(@now, to_tick(now))
  if @schedule.has_ended_band(@now) {
    reclaim_ended(edit @pool, edit @schedule, proof_only(@slots), @now)
  }

  proof schedule.nothing_is_due_yet(@schedule, @now)
}

// Frees every item, with the same work for each segment however many items it holds. The arena
// keeps its capacity, its time and its memory.
pub fn Arena.clear(edit self) {
  claim every handle: Handle {
    every now: MonotonicTime { not @has(handle, now) }
  }

  claim every handle: Handle { @is_gone(handle) == (old @slots).has_issued(handle) }
  claim @segments_in_use() == 0 and @free_bytes() == @pool.segment_count * @pool.segment_size
  claim every time: MonotonicTime { @free_bytes_at(time) == @free_bytes() }
  claim @now == old @now

  @slots.clear()

  // Every band has ended by the end of time.
  end_of_time = to_tick(MonotonicTime.distant_future())
  reclaim_ended(edit @pool, edit @schedule, proof_only(@slots), end_of_time)
  prove @segments_in_use() == 0
  proof pool.free_segments_are_the_rest(@pool)
  prove every time: Tick { @schedule.count_due(time) == 0 } by {
    schedule.nothing_is_due_yet(@schedule, time)
  }
}

// Returns the total size of the segments that were unused after the last call that edited the
// arena.
pub fn Arena.free_bytes(self) -> Int { @pool.free_segments() * @pool.segment_size }

// Says when the segments in use will come back if no item is allocated, freed, extended or saved,
// earliest first. It starts from the last call that edited the arena, so a release may already be
// due.
pub fn Arena.forecast(self) -> List<Release> {
  claim every i, release in result {
    every j in 0..i { result[j].at < release.at }
  }

  claim every time: MonotonicTime { @is_in_forecast(time, @free_bytes_at(time), result) }
  claim every release in result {
    release.bytes > 0 and release.free_bytes == @free_bytes_at(release.at)
  }

  claim every time: MonotonicTime {
    @free_bytes() + released_by(time, result) == @free_bytes_at(time)
  }

  var releases = List<Release>(), free_bytes = @free_bytes()
  ends = @schedule.upcoming_ends()
  for done, end in ends {
    invariant releases.size == done
      and every i, release in releases { release.at == to_time(ends[i]) }
    invariant every release in releases {
      release.bytes > 0 and release.free_bytes == @free_bytes_at(release.at)
    }

    invariant free_bytes
      == @free_bytes() + ends[..done].sum(each => @schedule.listed(each).size) * @pool.segment_size
    invariant every time: MonotonicTime {
      released_by(time, releases)
        == ends[..done].sum(each => @schedule.size_if_due(each, to_tick(time))) * @pool.segment_size
    }

    invariant every time: MonotonicTime {
      @is_in_forecast(time, @free_bytes() + released_by(time, releases), releases)
    }

    proof schedule.only_earlier_bands_are_due(@schedule, ends, done)
    bytes = @schedule.segments(end).size * @pool.segment_size
    free_bytes += bytes
    prove to_tick(to_time(end)) == end
    prove @schedule.count_due(end) == ends[..done + 1].sum(each => @schedule.listed(each).size)
    prove bytes > 0 and free_bytes == @free_bytes_at(to_time(end))
    releases.push(Release { at: to_time(end), bytes, free_bytes })
  }

  releases
}

// Returns the first time, from now on, at which the forecast has this many bytes free. Returns none
// if that's more than the whole arena. It always waits for at least one byte, which is what an
// empty item takes.
pub fn Arena.available_at(self, bytes: Int, now: MonotonicTime) -> MonotonicTime? {
  spec least = max(bytes, 1)

  claim if result is some(time) { now <= time and least <= @free_bytes_at(time) }
  claim every time: MonotonicTime {
    if now <= time and least <= @free_bytes_at(time) { result is some(first) and first <= time }
  }

  proof free_space_only_grows(self, now, now)  // What was free at the last edit is still free now.
  needed = max(bytes, footprint(0))
  if needed <= @free_bytes() { return now }
  releases = @forecast()

  release = try releases.first_where(each => needed <= each.free_bytes)
  max(release.at, now)
}
