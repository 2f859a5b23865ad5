// Times loads that are unlike the service's, so that tuning for that one doesn't slow the others.
// Each prints a checksum, which two builds have to agree on.
import expiring { Arena, Handle }
import random

const start = MonotonicTime.distant_past()

fn report<E>(label: Str, work: fn() -> Int fails E) fails E {
  before = Clock.monotonic()
  checksum = work()
  millis = (Clock.monotonic() - before).ms()
  Console.print("{label.pad_end(36)} {"{millis}".pad_start(6)} ms  checksum {checksum}")
}

// Keeps `alive` items, and replaces and reads random ones.
fn churn(edit arena: Arena, size: Int, lifetime: Duration, alive: Int, turns: Int) -> Int {
  var rng = random.new(1), total = 0
  bytes = rng.bytes(size)
  var handles = List.filled_by(alive, _ => arena.allocate(bytes, start + lifetime, start))
  for _ in 0..turns {
    edit handle = handles[rng.below(alive)]
    arena.free(handle, start)
    handle = arena.allocate(bytes, start + lifetime, start)
    total += (arena.get(handles[rng.below(alive)], start) else panic("an item was lost"))[0]
  }

  total + arena.free_bytes()
}

fn time_churn(
  label: Str,
  take arena: Arena,
  size: Int,
  lifetime: Duration,
  alive: Int,
  turns: Int,
) {
  var used = arena
  report(label, () => churn(edit used, size, lifetime, alive, turns))
}

fn main() {
  report("10,000 arenas of ten items", () => {
    var total = 0
    for _ in 0..10_000 {
      var arena = Arena.new(1024)
      total += churn(edit arena, 100, 1m, 10, 10)
    }

    total
  })

  time_churn("one item at a time", Arena.new(16), 100, 1m, 1, 3_000_000)
  time_churn("a thousand items", Arena.new(16), 100, 1m, 1000, 3_000_000)
  time_churn("items of one byte", Arena.new(1024), 1, 1m, 2_000_000, 3_000_000)
  time_churn("segments of 256 bytes", Arena.new(1 << 20, 256), 50, 1m, 1_000_000, 3_000_000)
  time_churn("items that last a century", Arena.new(8192), 100, 876_000h, 1_000_000, 3_000_000)
  time_churn("items of 100 KB", Arena.new(512, 4 << 20), 100_000, 1m, 5000, 20_000)
}
