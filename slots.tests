import random

fn Slots.issue(edit self, deadline: Tick, now: Tick = 0) -> Handle {
  handle = @add(now) else panic("no test uses every slot")
  @set(handle.slot, deadline, Block { address: 0, size: 0 })
  handle
}

test "a handle is live until just before its deadline" {
  var slots = Slots.new()
  handle = slots.issue(10)
  expect slots.is_live(handle, 9) and not slots.is_live(handle, 10)
}

test "a freed handle isn't mistaken for the one that takes its slot" {
  var slots = Slots.new()
  first = slots.issue(10)
  slots.free(first.slot)
  expect not slots.is_live(first, 0)

  second = slots.issue(10)
  expect second.slot == first.slot
  expect slots.is_live(second, 0) and not slots.is_live(first, 0)
}

test "expired slots are reused, so the table stays close to the number of items alive" {
  alive = each(1, 100, 1000)
  var slots = Slots.new()
  handles = List.filled_by(10_000, now => slots.issue(now + alive, now))
  expect slots.entries.size <= alive * 4 / 3 + 2 * sweep_period
  for born, handle in handles { expect slots.is_live(handle, 9999) == (9999 < born + alive) }
}

test "the sweep doesn't list a freed slot twice" {
  var slots = Slots.new()
  for handle in List.filled_by(sweep_period - 1, _ => slots.issue(10)) { slots.free(handle.slot) }
  fresh = List.filled_by(3 * sweep_period, _ => slots.issue(30, now: 20))
  expect fresh.all(handle => slots.is_live(handle, 20))
}

test "a slot is retired before its generation can wrap around" {
  var slots = Slots {
    entries: [Slot.empty(generation: last_generation - 1)],
    vacant: [SlotId(0)],
    awake: 1,
  }

  last = slots.issue(10)
  expect last.slot == SlotId(0)
  slots.free(last.slot)
  expect slots.issue(10).slot == SlotId(1)
}

test "a slot keeps what it was given, on both sides of each limit of the packed form" {
  epoch = each(0, 1 << 59)
  deadline = epoch + each(1, span_limit - 1, span_limit, 1 << 59)
  block = Block {
    address: each(0, address_limit - 1, address_limit, (1 << 56) - 1),
    size: u32(each(0, size_limit - 1, size_limit, 1 << 31)),
  }

  var slots = Slots.new()
  neighbor = slots.issue(epoch + 7, epoch)
  handle = slots.issue(epoch + each(1, span_limit), epoch)
  slots.set(handle.slot, deadline, block)
  expect slots.deadline(handle.slot) == deadline and slots.block(handle.slot) == block
  expect slots.is_live(handle, deadline - 1) and not slots.is_live(handle, deadline)
  expect slots.deadline(neighbor.slot) == epoch + 7
}

test "the sweep finds wide slots too" {
  var slots = Slots.new()
  for turn in 0..1000 { _ = slots.issue((turn + 1) * span_limit, turn * span_limit) }
  expect slots.entries.size <= 2 * sweep_period and slots.wide.entries.size <= 2 * sweep_period
}

data Item { handle: Handle, deadline: Tick, block: Block, is_wide: Bool }

// Most items are ordinary, and the rest are wide for one of the three reasons.
fn Slots.set_at_random(edit self, edit rng: random.Rng, handle: Handle) -> Item {
  reason = rng.below(10)
  deadline = rng.between(1, 999) + if reason == 0 { span_limit } else { 0 }
  block = Block {
    address: rng.below(1000) + if reason == 1 { address_limit } else { 0 },
    size: u32(rng.below(1000) + if reason == 2 { size_limit } else { 0 }),
  }

  @set(handle.slot, deadline, block)
  Item { handle, deadline, block, is_wide: reason < 3 }
}

test "there are never more WideSlots than there have been wide items at once" (seed: u32) {
  var rng = random.new(seed), slots = Slots.new(), items = List<Item>(), most_wide = 0
  for _ in 0..200 {
    step = rng.below(100)
    index = rng.below(max(items.size, 1))
    if step < 50 or items.is_empty() {
      handle = slots.issue(1)
      items.push(slots.set_at_random(edit rng, handle))
    } else if step < 75 {
      items[index] = slots.set_at_random(edit rng, items[index].handle)
    } else if step < 99 {
      slots.free(items.swap_remove(index).handle.slot)
    } else {
      slots.clear()
      items.clear()
    }

    most_wide = max(most_wide, items.count(item => item.is_wide))
    expect slots.wide.entries.size <= most_wide
    for item in items {
      expect slots.deadline(item.handle.slot) == item.deadline
      expect slots.block(item.handle.slot) == item.block
    }
  }
}

test "a cleared handle stays dead as its slot sleeps, wakes and is cleared again" {
  var slots = Slots.new(), cleared = List<Handle>()
  deadline = each(10, span_limit)
  for count in [200, 3, 0, 70, 300] {
    handles = List.filled_by(count, _ => slots.issue(deadline))
    expect handles.all(handle => slots.is_live(handle, 0))
    expect not cleared.any(handle => slots.is_live(handle, 0))
    slots.clear()
    cleared.extend(handles)
  }

  expect slots.entries.size == 300
}

test "a slot that was vacant or expired at a clear is given out only once" {
  var slots = Slots.new()
  for i, handle in List.filled_by(1000, _ => slots.issue(10)) {
    if i % 3 == 0 { slots.free(handle.slot) }
  }

  slots.clear()
  fresh = List.filled_by(1500, _ => slots.issue(30, now: 20))
  expect fresh.all(handle => slots.is_live(handle, 20)) and slots.entries.size == 1500
}

test "after a clear, slots are swept and reused just as in a new table" {
  var cleared = Slots.new(), fresh = Slots.new()
  for _ in 0..1000 { _ = cleared.issue(10) }
  cleared.clear()
  for now in 0..2000 {
    expect cleared.issue(now + 100, now).slot == fresh.issue(now + 100, now).slot
  }
}

test "a slot that's cleared in its last generation is retired, and its item stays gone" {
  var slots = Slots { entries: [Slot.empty(generation: last_generation - 1)] }
  last = slots.issue(each(10, span_limit))
  expect last.generation == last_generation
  for _ in 0..2 {
    slots.clear()
    expect slots.issue(10).slot == SlotId(1) and not slots.is_live(last, 0)
  }
}

expect Slots.new().limit == 1 << 32
