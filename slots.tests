fn Slots.issue(edit self, deadline: Tick) -> Handle {
  @add(deadline) else panic("no test uses every slot")
}

test "a handle is live until just before its deadline" {
  var slots = Slots.new()
  handle = slots.issue(10)
  expect slots.is_live(handle, 9) and not slots.is_live(handle, 10)
}

test "a freed handle isn't mistaken for the one that takes its slot" {
  var slots = Slots.new()
  first = slots.issue(10)
  slots.free(first.slot)
  expect not slots.is_live(first, 0)

  second = slots.issue(10)
  expect second.slot == first.slot
  expect slots.is_live(second, 0) and not slots.is_live(first, 0)
}

test "every slot of an expired batch is reused before the table grows" {
  var slots = Slots.new()
  expired = List.filled_by(6, _ => slots.issue(10))
  for batch in expired.chunks(3) { slots.recycle_expired(batch.map(handle => handle.slot)) }

  fresh = List.filled_by(6, _ => slots.issue(20))
  expect slots.entries.size == 6
  expect fresh.all(handle => slots.is_live(handle, 10))
  expect not expired.any(handle => slots.is_live(handle, 10))
}

test "a slot is retired before its generation can wrap around" {
  var slots = Slots {
    entries: [Slot { deadline: 0, generation: last_generation - 1 }],
    freed: [SlotId(0)],
  }

  last = slots.issue(10)
  expect last.slot == SlotId(0)
  slots.free(last.slot)
  expect slots.issue(10).slot == SlotId(1)
}
