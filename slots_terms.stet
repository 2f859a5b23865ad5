// The terms that the table's claims are written in. Nothing here is compiled.
part of slots

// The slot has an item that can be read at this time.
pub spec fn Slots.has_item(self, id: SlotId, now: Tick) -> Bool { now < @deadline_at(Int(id)) }

pub spec fn Slots.is_at_limit(self) -> Bool {
  @awake == @entries.size and @entries.size >= @limit and @vacant.is_empty()
}

// The slot is neither vacant nor dormant.
pub spec fn Slots.is_taken(self, id: SlotId) -> Bool { not @vacant.has(id) and not @is_dormant(id) }

pub spec fn Slots.address_at(self, index: Int) -> Int {
  opaque

  slot = @entries.get(index) else return 0
  if slot.is_wide() { -1 - slot.packed } else { slot.place }
}

pub spec fn Slots.size_at(self, index: Int) -> Int {
  opaque

  slot = @entries.get(index) else return 0
  if index >= @awake { return 0 }
  if slot.is_wide() { @wide.entries.get(slot.place)?.size else 0 } else { slot.packed % size_limit }
}

pub spec fn Slots.deadline_at(self, index: Int) -> Int {
  slot = @entries.get(index) else return 0
  if index >= @awake {
    @epoch
  } else if slot.is_wide() {
    @wide.entries.get(slot.place)?.deadline else 0
  } else {
    @epoch + slot.packed / size_limit
  }
}

// The deadline that's recorded for a handle: the epoch once it's freed, and none once its slot is
// reused.
pub spec fn Slots.deadline_of(self, handle: Handle) -> Int? {
  slot = try @entries.get(Int(handle.slot))
  if slot.generation == handle.generation { @deadline_at(Int(handle.slot)) } else { none }
}

pub spec fn Slots.has_issued(self, handle: Handle) -> Bool {
  Int(handle.slot) < @entries.size and handle.generation <= @entries[Int(handle.slot)].generation
}

// If a handle was issued before, it can't be issued again, and its deadline is no later than it
// was.
pub spec fn Slots.is_no_later(self, handle: Handle, before: Slots) -> Bool {
  not before.has_issued(handle)
    or (@has_issued(handle)
      and (@deadline_of(handle) else 0) <= (before.deadline_of(handle) else 0))
}

// Since `before`, no slot has been added or reused.
spec fn Slots.has_same_handles(self, before: Slots) -> Bool {
  @epoch == before.epoch
    and @entries.size == before.entries.size
    and every i, slot in @entries { slot.generation == before.entries[i].generation }
}

spec fn Slots.frees_only_expired(self, before: Slots, now: Tick) -> Bool {
  @has_same_handles(before) and every i in 0..@entries.size {
    @deadline_at(i) == before.deadline_at(i) or @deadline_at(i) <= before.deadline_at(i) <= now
  }
}

// Since `before`, nothing has happened to the slots that are live at `now`, and no other has become
// live.
pub spec fn Slots.keeps_live_slots(self, before: Slots, now: Tick) -> Bool {
  every i: Int {
    if now < before.deadline_at(i) { @is_same_at(i, before) } else { @deadline_at(i) <= now }
  }
}

pub spec fn Slots.keeps_other_slots(self, before: Slots, id: SlotId) -> Bool {
  every i: Int { i == Int(id) or @is_same_at(i, before) }
}

pub spec fn Slots.is_same_at(self, index: Int, before: Slots) -> Bool {
  @deadline_at(index) == before.deadline_at(index)
    and @address_at(index) == before.address_at(index)
    and @size_at(index) == before.size_at(index)
    and @entries.get(index)?.generation == before.entries.get(index)?.generation
}

// Since `before`, items may have moved, but nothing else has happened to them.
pub spec fn Slots.keeps_deadlines(self, before: Slots) -> Bool {
  @has_same_handles(before)
    and every i in 0..@entries.size { @deadline_at(i) == before.deadline_at(i) }
}

// The same, except that one slot now has this deadline.
pub spec fn Slots.changes_one_deadline(self, before: Slots, id: SlotId, deadline: Int) -> Bool {
  @has_same_handles(before) and Int(id) < @entries.size and every i in 0..@entries.size {
    @deadline_at(i) == if i == Int(id) { deadline } else { before.deadline_at(i) }
  }
}
