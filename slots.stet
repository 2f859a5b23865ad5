// The table behind the handles. A handle names a slot, and the slot says where the item is now.
//
// A slot's own deadline decides whether its item can be read. So nothing has to visit a slot when
// it expires, and a whole segment's slots can be handed back as one list.
import ./bands { Tick }

pub type SlotId = distinct u32
pub type SegmentId = distinct u32

// A slot that reaches this generation is never reused, since starting over would revive its
// handles.
const last_generation: u32 = 0xffff_ffff

// A segment's slots are scattered over the table, so each is fetched this many turns before its
// reuse.
const prefetch_distance = 8

pub type Handle { internal readonly slot: SlotId, generation: u32 }

pub Handle is Equal

// Where an item's bytes are. `position` is its index among the segment's members.
pub data Block { segment: SegmentId, offset: u32, size: u32, position: u32 }

const unplaced = Block { segment: SegmentId(0), offset: 0, size: 0, position: 0 }

type Slot { deadline: Tick, generation: u32, block: Block = unplaced }

pub type Slots {
  entries: List<Slot> = [],
  freed: List<SlotId> = [],
  expired: List<List<SlotId>> = [],
}

pub fn Slots.new() -> Slots { Slots {} }

pub fn Slots.is_live(self, handle: Handle, now: Tick) -> Bool {
  claim result == (@deadline_of(handle) is some(deadline) and now < deadline)

  slot = @entries.get(Int(handle.slot)) else return false
  slot.generation == handle.generation and now < slot.deadline
}

pub fn Slots.prefetch(self, id: SlotId) { @entries.prefetch(Int(id)) }

pub fn Slots.deadline(self, id: SlotId) -> Tick { @entries[Int(id)].deadline }

pub fn Slots.set_deadline(edit self, id: SlotId, deadline: Tick) {
  @entries[Int(id)].deadline = deadline
}

pub fn Slots.block(self, id: SlotId) -> edit Block { @entries[Int(id)].block }

// Returns a handle for a new item, whose block the caller has to set. Returns none if all 2^32
// slots are taken.
pub fn Slots.add(edit self, deadline: Tick) -> Handle? {
  claim if result is some(handle) {
    @deadline_of(handle) == deadline and not (old self).has_issued(handle)
  } else {
    old @entries.size >= 1 << 32
  }

  claim every other: Handle { @is_no_later(other, old self) }

  while @pop_vacant() is some(id) {
    edit slot = @entries[Int(id)]
    if slot.generation == last_generation { continue }
    slot.generation += 1
    slot.deadline = deadline
    return Handle { slot: id, generation: slot.generation }
  }

  index = try u32.of(@entries.size)
  @entries.push(Slot { deadline, generation: 0 })
  Handle { slot: SlotId(index), generation: 0 }
}

// Expired slots are reused first, so that half-used lists of them don't pile up.
fn Slots.pop_vacant(edit self) -> SlotId? {
  while edit @expired.last() is some(batch) {
    if batch.get(batch.size - prefetch_distance) is some(upcoming) {
      @entries.prefetch(Int(upcoming))
    }

    if batch.pop() is some(id) { return id }
    @expired.pop()
  }

  @freed.pop()
}

// Makes an item unreadable, and lets its slot be reused.
pub fn Slots.free(edit self, id: SlotId) {
  @entries[Int(id)].deadline = 0
  @freed.push(id)
}

// Lets slots whose deadlines have passed be reused, without looking at any of them.
pub fn Slots.recycle_expired(edit self, take batch: List<SlotId>) {
  if not batch.is_empty() { @expired.push(batch) }
}

// The deadline that's recorded for a handle: 0 once it's freed, and none once its slot is reused.
pub spec fn Slots.deadline_of(self, handle: Handle) -> Int? {
  slot = try @entries.get(Int(handle.slot))
  if slot.generation == handle.generation { slot.deadline } else { none }
}

pub spec fn Slots.has_issued(self, handle: Handle) -> Bool {
  Int(handle.slot) < @entries.size and handle.generation <= @entries[Int(handle.slot)].generation
}

// If a handle was issued before, it can't be issued again, and its deadline is no later than it
// was.
pub spec fn Slots.is_no_later(self, handle: Handle, before: Slots) -> Bool {
  not before.has_issued(handle)
    or (@has_issued(handle)
      and (@deadline_of(handle) else 0) <= (before.deadline_of(handle) else 0))
}

// Since `before`, no slot has been reused, and no deadline has become later.
pub spec fn Slots.prolongs_nothing(self, before: Slots) -> Bool {
  @entries.size == before.entries.size and every i, slot in @entries {
    slot.generation == before.entries[i].generation and slot.deadline <= before.entries[i].deadline
  }
}
