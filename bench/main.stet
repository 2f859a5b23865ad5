// Times each call on millions of items, and then shows how expiry depends on the items per segment.
import expiring { Arena, Handle }
import random

const item_count = 5_000_000
const item_size = 100
const start = MonotonicTime.distant_past()

fn report<E>(label: Str, count: Int, work: fn() fails E) fails E {
  before = Clock.monotonic()
  work()
  nanos = F64((Clock.monotonic() - before).micros()) * 1000.0 / F64(count)
  Console.print("{label.pad_end(36)} {nanos.to_fixed(0).pad_start(6)} ns")
}

// Allocates items whose lifetimes range from a minute to an hour.
fn fill(edit arena: Arena, now: MonotonicTime, count: Int = item_count) -> List<Handle> {
  var rng = random.new(1)
  bytes = List.filled(item_size, u8(1))
  List.filled_by(count, _ => arena.allocate(bytes, now + 1m + rng.below(3540) * 1s, now))
}

fn time_calls() {
  var arena = Arena.new(20_000), handles = List<Handle>(), rng = random.new(2), total = 0
  report("allocate, in new memory", item_count, () => { handles = fill(edit arena, start) })

  now = start + 2h
  report("allocate, in reclaimed memory", item_count, () => { handles = fill(edit arena, now) })

  rng.shuffle(edit handles)
  report("get, in random order", item_count, () => {
    for handle in handles {
      total += (arena.get(handle, now) else panic("an item was lost"))[0]
    }
  })

  report("forecast", 1000, () => {
    for _ in 0..1000 { total += arena.forecast().size }
  })

  report("extend, in random order", item_count, () => {
    for handle in handles { arena.extend(handle, now + 2h, now) }
  })

  rng.shuffle(edit handles)
  report("free, in random order", item_count, () => {
    for handle in handles { arena.free(handle, now) }
  })

  Console.print("checksum {total + arena.free_bytes()}")
}

fn time_expiry(items_per_segment: Int) {
  segment_count = 2000
  segment_size = 10_000
  var arena = Arena.new(segment_count, segment_size)
  bytes = List.filled(segment_size / items_per_segment, u8(1))
  for _ in 0..segment_count * items_per_segment { _ = arena.allocate(bytes, start + 1m, start) }

  label = "expire a segment of {items_per_segment.with_noun("item")}"
  report(label, segment_count, () => arena.expire(start + 1h))
  if not arena.forecast().is_empty() { panic("a segment wasn't reclaimed") }
}

// Empties an arena of a million items, in one call and then one by one.
fn time_clear() {
  count = 1_000_000
  var arena = Arena.new(4000), handles = fill(edit arena, start, count)
  report("clear a million items", 1, () => arena.clear())
  report("allocate, after a clear", count, () => { handles = fill(edit arena, start, count) })
  report("free those, in order", count, () => {
    for handle in handles { arena.free(handle, start) }
  })
}

fn main() {
  time_calls()
  time_clear()
  for items_per_segment in [1, 100, 10_000] { time_expiry(items_per_segment) }
}
