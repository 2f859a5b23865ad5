// Passes two million items through an arena that holds a small share of them at once, and checks
// each one's bytes after it has had time to be moved, merged or expired.
import expiring { Arena, Handle }
import random
import ./support/checks { check_item }

const item_count = 2_000_000
const tracked_count = 100_000

data Item { handle: Handle, number: Int, deadline: MonotonicTime }

fn contents(number: Int) -> Text { "{number};".repeat(number % 24) }

fn check(arena: Arena, item: Item, now: MonotonicTime) {
  if now < item.deadline {
    check_item(arena, item.handle, contents(item.number), now)
  } else if arena.get(item.handle, now) is not none {
    panic("an item outlived its deadline")
  }
}

fn main() {
  var arena = Arena.new(2048, 16_384), items = List<Item>(), rng = random.new(1)
  var now = Clock.monotonic()
  for number in 0..item_count {
    now += 1ms
    deadline = now + 1s + rng.below(300) * 1s
    items.push(Item { handle: arena.allocate(contents(number), deadline, now), number, deadline })

    edit extended = items[rng.below(items.size)]
    if now < extended.deadline {
      extended.deadline += 30s
      arena.extend(extended.handle, extended.deadline, now)
    }

    if items.size > tracked_count {
      finished = items.swap_remove(rng.below(items.size))
      check(arena, finished, now)
      arena.free(finished.handle, now)
    }
  }

  for item in items { check(arena, item, now) }
}
