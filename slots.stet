// The table behind the handles. A handle names a slot, and the slot says where the item is now.
//
// A slot's own deadline decides whether its item can be read, so nothing has to visit a slot when
// it expires. Each slot is in one of these states:
// - *Taken.* It was given to an item, which may have expired since, or it has been retired.
// - *Vacant.* Its item was freed, or found by the sweep, and it's listed for reuse.
// - *Dormant.* The table has been cleared, which visits no slot. It has no item, whatever it says,
//   but it keeps its generation. New items wake these in order.
part slots_packing, slots_sweep, slots_terms

import ./bands { Tick }
import ./growth
import ./wide_slots { WideSlot, WideSlots }

pub type SlotId = distinct u32
pub type SegmentId = distinct u32

const max_slots = 1 << 32

pub type SlotCount = Int where 0 <= it <= max_slots

// A slot that reaches this generation is never reused, since starting over would revive its
// handles.
const last_generation: u32 = 0xffff_ffff

pub type Handle { internal readonly slot: SlotId, generation: u32 }

pub Handle is Equal

// An item's bytes are `size` bytes from `address` in the pool's memory.
pub data Block { address: Size, size: u32 }

pub type Slots {
  entries: List<Slot> = [],
  vacant: List<SlotId> = [],
  awake: Size = 0,               // The slots from this index on are dormant.
  pub readonly epoch: Tick = 0,  // When the first item was added.
  wide: WideSlots = WideSlots.new(),
  sweep: Sweep = Sweep {},
  limit: SlotCount = max_slots,
  likely_size: Int = 0,  // The room that each list reserves once it's long.
} where awake <= entries.size
  // A slot on the vacant list holds no item, and is listed only once.
  claim every id in @vacant { Int(id) < @awake and @entries[Int(id)].packed == 0 }
  claim @vacant.all_distinct(id => id)

  // A wide slot that's awake has a WideSlot of its own, whose deadline isn't before the epoch.
  claim every index, slot in @entries {
    if index < @awake and slot.is_wide() {
      @wide.entries.get(slot.place) is some(wide)
        and wide.owner == index
        and @epoch <= wide.deadline
    }
  }

// Only tests pass a limit, since a table of 2^32 slots takes 64 GiB.
pub fn Slots.new(limit: SlotCount = max_slots, likely_size: Int = 0) -> Slots {
  claim result.epoch == 0 and every id: SlotId { result.deadline_at(Int(id)) == 0 }

  Slots { limit, likely_size }
}

pub inline fn Slots.is_live(self, handle: Handle, now: Tick) -> Bool {
  proved require @epoch <= now
  claim result == (@deadline_of(handle) is some(deadline) and now < deadline)

  if @is_dormant(handle.slot) { return false }
  @entries[Int(handle.slot)].generation == handle.generation and now < @deadline(handle.slot)
}

fn Slots.is_dormant(self, id: SlotId) -> Bool { Int(id) >= @awake }

pub fn Slots.prefetch(self, id: SlotId) { @entries.prefetch(Int(id)) }

pub inline fn Slots.deadline(self, id: SlotId) -> Int {
  require not @is_dormant(id)
  claim result == @deadline_at(Int(id))

  slot = @entries[Int(id)]
  if slot.is_wide() {
    // If all the items are wide, the two indexes are the same, so this needn't wait for the slot.
    @wide.entries.prefetch(Int(id))
    return @wide.entries[slot.place].deadline
  }

  @epoch + slot.narrow_span()
}

pub inline fn Slots.block(self, id: SlotId) -> Block {
  require not @is_dormant(id)
  claim result.address == @address_at(Int(id)) and result.size == @size_at(Int(id))

  slot = @entries[Int(id)]
  if slot.is_wide() {
    return Block { address: slot.wide_address(), size: @wide.entries[slot.place].size }
  }

  slot.narrow_block()
}

// Records an item's deadline, and where it is.
pub inline fn Slots.set(edit self, id: SlotId, deadline: Tick, block: Block) {
  proved require @is_taken(id), @epoch <= deadline
  claim @changes_one_deadline(old self, id, deadline)
  claim @address_at(Int(id)) == block.address and @size_at(Int(id)) == block.size
  claim @keeps_other_slots(old self, id)

  span = deadline - @epoch
  if fits_narrow(span, block) {
    edit slot = @entries[Int(id)]
    if slot.is_wide() { @wide.remove(slot.place) }
    slot.make_narrow(span, block)
  } else {
    @set_wide(id, deadline, block)
  }
}

fn Slots.set_wide(edit self, id: SlotId, deadline: Tick, block: Block) {
  proved require @is_taken(id), @epoch <= deadline

  edit slot = @entries[Int(id)]
  wide = WideSlot.new(deadline, block.size, owner: Int(id))
  if slot.is_wide() {
    @wide.update(slot.place, wide)
    slot.make_wide(block.address, slot.place)
  } else {
    slot.make_wide(block.address, @wide.add(wide, @likely_size))
  }
}

// Returns a handle for a new item, which finds nothing until the caller has called `set`. Returns
// none if the table is at its limit and no slot is vacant or dormant.
pub inline fn Slots.add(edit self, now: Tick) -> Handle? {
  claim if result is some(handle) {
    @deadline_of(handle) is not none and not (old self).has_issued(handle)
  } else {
    old @entries.size >= @limit and @is_at_limit()
  }

  // The new handle finds nothing, and its slot held no live item.
  claim if result is some(handle) {
    @deadline_of(handle) == @epoch
      and (old self).deadline_at(Int(handle.slot)) <= max(old @epoch, now)
      and @is_taken(handle.slot)
  }

  claim if old @epoch <= now { @keeps_live_slots(old self, now) }
  claim every other: Handle { @is_no_later(other, old self) }
  claim @epoch == old @epoch or @epoch == now

  @pay_for_sweep(now)

  while (@vacant.pop() else @wake()) is some(id) {
    // A dormant slot's deadline already counts as the epoch, so waking it changes none.
    invariant @frees_only_expired(old self, now)
    invariant if @epoch <= now { @keeps_live_slots(old self, now) }

    edit slot = @entries[Int(id)]
    if slot.generation == last_generation { continue }
    slot.generation += 1
    return Handle { slot: id, generation: slot.generation }
  }

  if @entries.size >= @limit { return none }
  index = u32(@entries.size)
  if index == 0 { @epoch = now }
  growth.push(edit @entries, Slot.empty(), @likely_size)
  @awake = @entries.size
  Handle { slot: SlotId(index), generation: 0 }
}

// Wakes the first dormant slot, and wipes what it said before the table was cleared.
inline fn Slots.wake(edit self) -> SlotId? {
  if @awake == @entries.size { return none }

  id = SlotId(u32(@awake))
  @entries[@awake].make_empty()
  @awake += 1
  id
}

// Makes an item unreadable, and lets its slot be reused.
pub inline fn Slots.free(edit self, id: SlotId) {
  proved require @epoch < @deadline_at(Int(id))
  claim @changes_one_deadline(old self, id, @epoch)
  claim @keeps_other_slots(old self, id)

  edit slot = @entries[Int(id)]
  if slot.is_wide() { @wide.remove(slot.place) }
  slot.make_empty()
  growth.push(edit @vacant, id, @likely_size)
}

// Frees every item, without visiting its slot.
pub fn Slots.clear(edit self) {
  claim @has_same_handles(old self)
  claim every index: Int { @deadline_at(index) <= @epoch }
  claim never frees

  @vacant.clear()
  @wide.clear()
  @awake = 0
  @sweep = Sweep {}
}
