// Checks README.md's rule for sizing an arena.
import expiring { Arena, Handle }
import random

const start = MonotonicTime.distant_past()

// A band ends on a multiple of its width, and less than 17 widths away. So the widest bands have 17
// ends at most, and each narrower width adds only its odd multiples, which are at most 9.
fn advised_bands(shortest: Duration, longest: Duration) -> Int {
  var doublings = 0
  while shortest * (1 << doublings) < longest { doublings += 1 }
  17 + 9 * doublings
}

fn advised_segments(bytes: Int, segment_size: Int, shortest: Duration, longest: Duration) -> Int {
  (2 * bytes).ceil_div(segment_size) + advised_bands(shortest, longest)
}

expect advised_segments(40_600, 65_536, 30m, 60m) == 28
expect advised_bands(1s, 1h) == 125

test "an arena of the advised size takes a form every ten seconds for a day" {
  (shortest, longest) = each((30m, 60m), (15m, 60m), (30m, 30m), (35m, 35m))
  most_held = 100 * ((longest + longest / 8).seconds() / 10 + 1)
  var arena = Arena.new(advised_segments(most_held, 65_536, shortest, longest))
  var rng = random.new(1), now = start + each(0s, 1000h)
  form = rng.bytes(100)
  for _ in 0..8640 {
    now += 10s
    deadline = now + rng.between(shortest.ms(), longest.ms()) * 1ms
    expect arena.allocate(form, deadline, now) succeeds
  }
}

test "items of a byte never use more segments than the rule allows for bands" (seed: u32) {
  var rng = random.new(seed), arena = Arena.new(1000, 4096)
  (shortest, longest) = draw_lifetimes(edit rng)
  var now = start + rng.below(1 << 50) * 1us

  // The steps get shorter, so that narrow bands are filled while the wide ones are still in use.
  var step = longest / 32
  while step >= shortest / 64 and step > 0s {
    for _ in 0..70 {
      now += step
      for lifetime in [shortest, max(shortest, step * 32), longest] {
        _ = arena.allocate("x", now + lifetime, now)
      }

      expect 1000 - arena.free_bytes() / 4096 <= advised_bands(shortest, longest)
    }

    step /= 2
  }
}

// A lifetime that's just under a power of two has the most bands.
fn draw_lifetimes(edit rng: random.Rng) -> (Duration, Duration) {
  scale = 1 << rng.between(6, 40)
  shortest = if rng.below(2) == 0 { scale - 1 } else { rng.between(1, scale) }
  limit = shortest << rng.below(5)
  longest = if rng.below(2) == 0 { limit } else { rng.between(shortest, limit) }
  (shortest * 1us, longest * 1us)
}

data Item { handle: Handle, size: Int, deadline: MonotonicTime }

data Load { seed: u32, segment_size: Int, shortest: Duration, longest: Duration }

// Makes calls of every kind, and returns the most bytes that were held, as README.md counts them.
fn Load.run(self, segment_count: Int) -> Int {
  var rng = random.new(@seed), arena = Arena.new(segment_count, @segment_size)
  var items = List<Item>(), most_held = 0, now = start + rng.below(1 << 50) * 1us

  // Items of just over half a segment waste the most.
  half = @segment_size / 2 + 1
  (smallest, largest) = [(0, 1), (half, half), (0, @segment_size)][rng.below(3)]
  longest_wait = @longest.micros() / [10, 50][rng.below(2)] + 1
  for _ in 0..300 {
    now += rng.between(0, longest_wait) * 1us
    deadline = now + rng.between(@shortest.micros(), @longest.micros()) * 1us
    bytes = List.filled(rng.between(smallest, largest), u8(1))
    index = rng.below(2 * items.size + 1)
    if index >= items.size or not (now < items[index].deadline <= deadline) {
      items.push(Item { handle: arena.allocate(bytes, deadline, now), size: bytes.size, deadline })
    } else if rng.below(4) == 0 {
      arena.free(items.swap_remove(index).handle, now)
    } else {
      items[index].change(edit arena, rng.below(3), bytes, deadline, now)
    }

    items.retain(item => now < item.deadline + @longest / 8)
    most_held = max(most_held, items.sum(item => max(item.size, 1)))
  }

  most_held
}

fn Item.change(
  edit self,
  edit arena: Arena,
  way: Int,
  bytes: [u8],
  deadline: MonotonicTime,
  now: MonotonicTime,
) {
  match way {
    0 => arena.extend(@handle, deadline, now)
    1 => arena.replace(@handle, bytes, now)
    else => arena.append_until(@handle, bytes[min(@size, bytes.size)..], deadline, now)
  }

  @size = arena.get(@handle, now)?.size else panic("the item was lost")
  @deadline = arena.deadline(@handle, now) else panic("the item was lost")
}

test "an arena of the advised size refuses no call of the load that it was sized for" (seed: u32) {
  var rng = random.new(seed)
  (shortest, longest) = draw_lifetimes(edit rng)
  segment_size = [1, 7, 32, 1000][rng.below(4)]
  load = Load { seed, segment_size, shortest, longest }
  most_held = load.run(segment_count: 1000)
  _ = load.run(advised_segments(most_held, segment_size, shortest, longest))
}
