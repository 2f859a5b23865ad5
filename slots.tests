fn Slots.issue(edit self, deadline: Tick, now: Tick = 0) -> Handle {
  @add(deadline, now) else panic("no test uses every slot")
}

test "a handle is live until just before its deadline" {
  var slots = Slots.new()
  handle = slots.issue(10)
  expect slots.is_live(handle, 9) and not slots.is_live(handle, 10)
}

test "a freed handle isn't mistaken for the one that takes its slot" {
  var slots = Slots.new()
  first = slots.issue(10)
  slots.free(first.slot)
  expect not slots.is_live(first, 0)

  second = slots.issue(10)
  expect second.slot == first.slot
  expect slots.is_live(second, 0) and not slots.is_live(first, 0)
}

test "expired slots are reused, so the table stays close to the number of items alive" {
  alive = each(1, 100, 1000)
  var slots = Slots.new()
  handles = List.filled_by(10_000, now => slots.issue(now + alive, now))
  expect slots.entries.size <= alive * 4 / 3 + 2 * sweep_period
  for born, handle in handles { expect slots.is_live(handle, 9999) == (9999 < born + alive) }
}

test "the sweep doesn't list a freed slot twice" {
  var slots = Slots.new()
  for handle in List.filled_by(sweep_period - 1, _ => slots.issue(10)) { slots.free(handle.slot) }
  fresh = List.filled_by(3 * sweep_period, _ => slots.issue(30, now: 20))
  expect fresh.all(handle => slots.is_live(handle, 20))
}

test "a slot is retired before its generation can wrap around" {
  var slots = Slots {
    entries: [Slot { deadline: 0, generation: last_generation - 1 }],
    vacant: [SlotId(0)],
  }

  last = slots.issue(10)
  expect last.slot == SlotId(0)
  slots.free(last.slot)
  expect slots.issue(10).slot == SlotId(1)
}
