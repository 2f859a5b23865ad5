// The table behind the handles. A handle names a slot, and the slot says where the item is now.
//
// A slot's own deadline decides whether its item can be read. So nothing has to visit a slot when
// it expires. Each new item pays for sweeping a few slots, which finds the expired ones for reuse.
import hint
import ./bands { Tick }

pub type SlotId = distinct u32
pub type SegmentId = distinct u32

// A slot that reaches this generation is never reused, since starting over would revive its
// handles.
const last_generation: u32 = 0xffff_ffff

// After every `sweep_period` new items, the next `sweep_length` slots are swept. That's four slots
// for each item, so the table is never much more than 4/3 the size of the most items alive at once.
const sweep_period = 64
const sweep_length = 256

pub type Handle { internal readonly slot: SlotId, generation: u32 }

pub Handle is Equal

// Where an item's bytes are.
pub data Block { segment: SegmentId, offset: u32, size: u32 }

const unplaced = Block { segment: SegmentId(0), offset: 0, size: 0 }

// The deadline is 0 once the slot has been listed as vacant.
type Slot { deadline: Tick, generation: u32, block: Block = unplaced }

pub type Slots {
  entries: List<Slot> = [],
  vacant: List<SlotId> = [],
  next_to_sweep: Size = 0,
  adds_until_sweep: Int = sweep_period,
}

pub fn Slots.new() -> Slots { Slots {} }

pub fn Slots.is_live(self, handle: Handle, now: Tick) -> Bool {
  claim result == (@deadline_of(handle) is some(deadline) and now < deadline)

  slot = @entries.get(Int(handle.slot)) else return false
  slot.generation == handle.generation and now < slot.deadline
}

pub fn Slots.prefetch(self, id: SlotId) { @entries.prefetch(Int(id)) }

pub fn Slots.deadline(self, id: SlotId) -> Tick { @entries[Int(id)].deadline }

pub fn Slots.set_deadline(edit self, id: SlotId, deadline: Tick) {
  @entries[Int(id)].deadline = deadline
}

pub fn Slots.block(self, id: SlotId) -> edit Block { @entries[Int(id)].block }

// Returns a handle for a new item, whose block the caller has to set. Returns none if all 2^32
// slots are taken.
pub fn Slots.add(edit self, deadline: Tick, now: Tick) -> Handle? {
  tested claim if result is some(handle) {
    @deadline_of(handle) == deadline and not (old self).has_issued(handle)
  } else {
    old @entries.size >= 1 << 32
  }

  tested claim every other: Handle { @is_no_later(other, old self) }

  @adds_until_sweep -= 1
  if @adds_until_sweep == 0 { @sweep(now) }

  while @vacant.pop() is some(id) {
    edit slot = @entries[Int(id)]
    if slot.generation == last_generation { continue }
    slot.generation += 1
    slot.deadline = deadline
    return Handle { slot: id, generation: slot.generation }
  }

  index = try u32.of(@entries.size)
  @entries.push(Slot { deadline, generation: 0 })
  Handle { slot: SlotId(index), generation: 0 }
}

// Frees the expired slots in the next stretch of the table.
fn Slots.sweep(edit self, now: Tick) {
  tested claim @prolongs_nothing(old self)

  hint.no_inline()
  start = @next_to_sweep
  end = min(start + sweep_length, @entries.size)

  // Which slots have expired can't be predicted, so they're gathered without a branch.
  var expired = [u32(0); sweep_length], count = 0
  for index in start..end {
    expired[count] = u32(index)
    count += Int((0 < @entries[index].deadline) & (@entries[index].deadline <= now))
  }

  for index in expired[..count] { @free(SlotId(index)) }
  @next_to_sweep = if end == @entries.size { 0 } else { end }
  @adds_until_sweep = sweep_period
}

// Makes an item unreadable, and lets its slot be reused.
pub fn Slots.free(edit self, id: SlotId) {
  @entries[Int(id)].deadline = 0
  @vacant.push(id)
}

// The deadline that's recorded for a handle: 0 once it's freed, and none once its slot is reused.
pub spec fn Slots.deadline_of(self, handle: Handle) -> Int? {
  slot = try @entries.get(Int(handle.slot))
  if slot.generation == handle.generation { slot.deadline } else { none }
}

pub spec fn Slots.has_issued(self, handle: Handle) -> Bool {
  Int(handle.slot) < @entries.size and handle.generation <= @entries[Int(handle.slot)].generation
}

// If a handle was issued before, it can't be issued again, and its deadline is no later than it
// was.
pub spec fn Slots.is_no_later(self, handle: Handle, before: Slots) -> Bool {
  not before.has_issued(handle)
    or (@has_issued(handle)
      and (@deadline_of(handle) else 0) <= (before.deadline_of(handle) else 0))
}

// Since `before`, no slot has been reused, and no deadline has become later.
pub spec fn Slots.prolongs_nothing(self, before: Slots) -> Bool {
  @entries.size == before.entries.size and every i, slot in @entries {
    slot.generation == before.entries[i].generation and slot.deadline <= before.entries[i].deadline
  }
}
