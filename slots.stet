// The table behind the handles. A handle names a slot, and the slot says where the item is now.
//
// A slot's own deadline decides whether its item can be read. So nothing has to visit a slot when
// it expires. Each new item pays for sweeping a few slots, which finds the expired ones for reuse.
//
// Clearing visits no slot either. It makes them all dormant, and new items wake them in order. A
// dormant slot has no item, whatever it says, but it keeps its generation.
part slots_packing

import ./bands { Tick }
import ./growth
import ./wide_slots { WideSlot, WideSlots }

pub type SlotId = distinct u32
pub type SegmentId = distinct u32

const max_slots = 1 << 32

pub type SlotCount = Int where 0 <= it <= max_slots

// A slot that reaches this generation is never reused, since starting over would revive its
// handles.
const last_generation: u32 = 0xffff_ffff

// After every `sweep_period` new items, the next `sweep_length` slots are swept. That's four slots
// for each item, so the table is never much more than 4/3 the size of the most items alive at once.
const sweep_period = 64
const sweep_length = 256

pub type Handle { internal readonly slot: SlotId, generation: u32 }

pub Handle is Equal

// An item's bytes are `size` bytes from `address` in the pool's memory.
pub data Block { address: Size, size: u32 }

pub type Slots {
  entries: List<Slot> = [],
  wide: WideSlots = WideSlots.new(),
  pub readonly epoch: Tick = 0,  // When the first item was added.
  vacant: List<SlotId> = [],
  next_to_sweep: Size = 0,
  adds_until_sweep: Int = sweep_period,
  limit: SlotCount = max_slots,
  likely_size: Int = 0,  // The room that each list reserves once it's long.
  awake: Size = 0,       // The slots from this index on are dormant.
} where awake <= entries.size
  // A slot on the vacant list holds no item, and is listed only once.
  claim every id in @vacant { Int(id) < @awake and @entries[Int(id)].packed == 0 }
  claim @vacant.all_distinct(id => id)

  // A wide slot that's awake has a WideSlot of its own, whose deadline isn't before the epoch.
  claim every index, slot in @entries {
    if index < @awake and slot.is_wide() {
      @wide.entries.get(slot.place) is some(wide)
        and wide.owner == index
        and @epoch <= wide.deadline
    }
  }

// Only tests pass a limit, since a table of 2^32 slots takes 64 GiB.
pub fn Slots.new(limit: SlotCount = max_slots, likely_size: Int = 0) -> Slots {
  claim result.epoch == 0 and every id: SlotId { result.deadline_at(Int(id)) == 0 }

  Slots { limit, likely_size }
}

pub inline fn Slots.is_live(self, handle: Handle, now: Tick) -> Bool {
  proved require @epoch <= now
  claim result == (@deadline_of(handle) is some(deadline) and now < deadline)

  if @is_dormant(handle.slot) { return false }
  @entries[Int(handle.slot)].generation == handle.generation and now < @deadline(handle.slot)
}

fn Slots.is_dormant(self, id: SlotId) -> Bool { Int(id) >= @awake }

pub fn Slots.prefetch(self, id: SlotId) { @entries.prefetch(Int(id)) }

pub inline fn Slots.deadline(self, id: SlotId) -> Int {
  require not @is_dormant(id)
  claim result == @deadline_at(Int(id))

  slot = @entries[Int(id)]
  if slot.is_wide() {
    // If all the items are wide, the two indexes are the same, so this needn't wait for the slot.
    @wide.entries.prefetch(Int(id))
    return @wide.entries[slot.place].deadline
  }

  @epoch + slot.narrow_span()
}

pub inline fn Slots.block(self, id: SlotId) -> Block {
  require not @is_dormant(id)
  claim result.address == @address_at(Int(id)) and result.size == @size_at(Int(id))

  slot = @entries[Int(id)]
  if slot.is_wide() {
    return Block { address: slot.wide_address(), size: @wide.entries[slot.place].size }
  }

  slot.narrow_block()
}

// Records an item's deadline, and where it is.
pub inline fn Slots.set(edit self, id: SlotId, deadline: Tick, block: Block) {
  proved require not @is_vacant(id), @epoch <= deadline
  claim @changes_one_deadline(old self, id, deadline)
  claim @address_at(Int(id)) == block.address and @size_at(Int(id)) == block.size
  claim @keeps_other_slots(old self, id)

  span = deadline - @epoch
  if fits_narrow(span, block) {
    edit slot = @entries[Int(id)]
    if slot.is_wide() { @wide.remove(slot.place) }
    slot.make_narrow(span, block)
  } else {
    @set_wide(id, deadline, block)
  }
}

fn Slots.set_wide(edit self, id: SlotId, deadline: Tick, block: Block) {
  proved require not @is_vacant(id), @epoch <= deadline

  edit slot = @entries[Int(id)]
  wide = WideSlot.new(deadline, block.size, owner: Int(id))
  if slot.is_wide() {
    @wide.update(slot.place, wide)
    slot.make_wide(block.address, slot.place)
  } else {
    slot.make_wide(block.address, @wide.add(wide, @likely_size))
  }
}

// Returns a handle for a new item, which finds nothing until the caller has called `set`. Returns
// none if the table is at its limit and no slot is vacant or dormant.
pub inline fn Slots.add(edit self, now: Tick) -> Handle? {
  claim if result is some(handle) {
    @deadline_of(handle) is not none and not (old self).has_issued(handle)
  } else {
    old @entries.size >= @limit and @is_at_limit()
  }

  // The new handle finds nothing, and its slot held no live item.
  claim if result is some(handle) {
    @deadline_of(handle) == @epoch
      and (old self).deadline_at(Int(handle.slot)) <= max(old @epoch, now)
      and not @is_vacant(handle.slot)
  }

  claim if old @epoch <= now { @keeps_live_slots(old self, now) }
  claim every other: Handle { @is_no_later(other, old self) }
  claim @epoch == old @epoch or @epoch == now

  @adds_until_sweep -= 1
  if @adds_until_sweep == 0 { @sweep(now) }

  while (@vacant.pop() else @wake()) is some(id) {
    // A dormant slot already counts as vacant, so waking it changes no deadline.
    invariant @frees_only_expired(old self, now)
    invariant if @epoch <= now { @keeps_live_slots(old self, now) }

    edit slot = @entries[Int(id)]
    if slot.generation == last_generation { continue }
    slot.generation += 1
    return Handle { slot: id, generation: slot.generation }
  }

  if @entries.size >= @limit { return none }
  index = u32(@entries.size)
  if index == 0 { @epoch = now }
  growth.push(edit @entries, Slot.empty(), @likely_size)
  @awake = @entries.size
  Handle { slot: SlotId(index), generation: 0 }
}

// Wakes the first dormant slot, and wipes what it said before the table was cleared.
inline fn Slots.wake(edit self) -> SlotId? {
  if @awake == @entries.size { return none }

  id = SlotId(u32(@awake))
  @entries[@awake].make_empty()
  @awake += 1
  id
}

// Frees the expired slots in the next stretch of the table.
fn Slots.sweep(edit self, now: Tick) {
  claim @frees_only_expired(old self, now)
  claim @keeps_live_slots(old self, now)

  start = @next_to_sweep
  end = min(start + sweep_length, @awake)

  // Which slots have expired can't be predicted, so they're gathered without a branch.
  var expired = [u32(0); sweep_length], count = 0
  for index in start..end {
    // It gathers only slots that have expired and aren't vacant, and none twice.
    invariant every i in 0..count { @epoch < @deadline_at(expired[i]) <= now }
    invariant every i in 0..count {
      expired[i] < index and every j in 0..i { expired[j] < expired[i] }
    }

    deadline = @deadline(SlotId(u32(index)))
    expired[count] = u32(index)
    count += Int((@epoch < deadline) & (deadline <= now))
  }

  for done, index in expired[..count] {
    // Those that are left aren't vacant yet, so none is listed twice.
    invariant every i in done..count { @epoch < @deadline_at(expired[i]) <= now }

    @free(SlotId(index))
  }

  @next_to_sweep = if end == @awake { 0 } else { end }
  @adds_until_sweep = sweep_period
}

// Makes an item unreadable, and lets its slot be reused.
pub inline fn Slots.free(edit self, id: SlotId) {
  proved require @epoch < @deadline_at(Int(id))
  claim @changes_one_deadline(old self, id, @epoch)
  claim @keeps_other_slots(old self, id)

  edit slot = @entries[Int(id)]
  if slot.is_wide() { @wide.remove(slot.place) }
  slot.make_empty()
  growth.push(edit @vacant, id, @likely_size)
}

// Frees every item, without visiting its slot.
pub fn Slots.clear(edit self) {
  claim @has_same_handles(old self)
  claim every index: Int { @deadline_at(index) <= @epoch }
  claim never frees

  @vacant.clear()
  @wide.clear()
  @awake = 0
  @next_to_sweep = 0
  @adds_until_sweep = sweep_period
}

// The slot has an item that can be read at this time.
pub spec fn Slots.has_item(self, id: SlotId, now: Tick) -> Bool { now < @deadline_at(Int(id)) }

pub spec fn Slots.is_at_limit(self) -> Bool {
  @awake == @entries.size and @entries.size >= @limit and @vacant.is_empty()
}

pub spec fn Slots.is_vacant(self, id: SlotId) -> Bool { @vacant.has(id) or @is_dormant(id) }

pub spec fn Slots.address_at(self, index: Int) -> Int {
  opaque

  slot = @entries.get(index) else return 0
  if slot.is_wide() { -1 - slot.packed } else { slot.place }
}

pub spec fn Slots.size_at(self, index: Int) -> Int {
  opaque

  slot = @entries.get(index) else return 0
  if index >= @awake { return 0 }
  if slot.is_wide() { @wide.entries.get(slot.place)?.size else 0 } else { slot.packed % size_limit }
}

pub spec fn Slots.deadline_at(self, index: Int) -> Int {
  slot = @entries.get(index) else return 0
  if index >= @awake {
    @epoch
  } else if slot.is_wide() {
    @wide.entries.get(slot.place)?.deadline else 0
  } else {
    @epoch + slot.packed / size_limit
  }
}

// The deadline that's recorded for a handle: the epoch once it's freed, and none once its slot is
// reused.
pub spec fn Slots.deadline_of(self, handle: Handle) -> Int? {
  slot = try @entries.get(Int(handle.slot))
  if slot.generation == handle.generation { @deadline_at(Int(handle.slot)) } else { none }
}

pub spec fn Slots.has_issued(self, handle: Handle) -> Bool {
  Int(handle.slot) < @entries.size and handle.generation <= @entries[Int(handle.slot)].generation
}

// If a handle was issued before, it can't be issued again, and its deadline is no later than it
// was.
pub spec fn Slots.is_no_later(self, handle: Handle, before: Slots) -> Bool {
  not before.has_issued(handle)
    or (@has_issued(handle)
      and (@deadline_of(handle) else 0) <= (before.deadline_of(handle) else 0))
}

// Since `before`, no slot has been added or reused.
spec fn Slots.has_same_handles(self, before: Slots) -> Bool {
  @epoch == before.epoch
    and @entries.size == before.entries.size
    and every i, slot in @entries { slot.generation == before.entries[i].generation }
}

spec fn Slots.frees_only_expired(self, before: Slots, now: Tick) -> Bool {
  @has_same_handles(before) and every i in 0..@entries.size {
    @deadline_at(i) == before.deadline_at(i) or @deadline_at(i) <= before.deadline_at(i) <= now
  }
}

// Since `before`, nothing has happened to the slots that are live at `now`, and no other has become
// live.
pub spec fn Slots.keeps_live_slots(self, before: Slots, now: Tick) -> Bool {
  every i: Int {
    if now < before.deadline_at(i) { @is_same_at(i, before) } else { @deadline_at(i) <= now }
  }
}

pub spec fn Slots.keeps_other_slots(self, before: Slots, id: SlotId) -> Bool {
  every i: Int { i == Int(id) or @is_same_at(i, before) }
}

pub spec fn Slots.is_same_at(self, index: Int, before: Slots) -> Bool {
  @deadline_at(index) == before.deadline_at(index)
    and @address_at(index) == before.address_at(index)
    and @size_at(index) == before.size_at(index)
    and @entries.get(index)?.generation == before.entries.get(index)?.generation
}

// Since `before`, items may have moved, but nothing else has happened to them.
pub spec fn Slots.keeps_deadlines(self, before: Slots) -> Bool {
  @has_same_handles(before)
    and every i in 0..@entries.size { @deadline_at(i) == before.deadline_at(i) }
}

// The same, except that one slot now has this deadline.
pub spec fn Slots.changes_one_deadline(self, before: Slots, id: SlotId, deadline: Int) -> Bool {
  @has_same_handles(before) and Int(id) < @entries.size and every i in 0..@entries.size {
    @deadline_at(i) == if i == Int(id) { deadline } else { before.deadline_at(i) }
  }
}
