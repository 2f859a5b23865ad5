// Checks README.md's rule for sizing an arena.
import expiring { Arena }
import random

const start = MonotonicTime.distant_past()

fn advised_bands(shortest: Duration, longest: Duration) -> Int {
  var doublings = 0
  while shortest * (1 << doublings) < longest { doublings += 1 }
  8 * max(doublings, 1)
}

fn advised_segments(bytes: Int, segment_size: Int, shortest: Duration, longest: Duration) -> Int {
  (2 * bytes).ceil_div(segment_size) + advised_bands(shortest, longest)
}

test "an arena of the advised size takes a form every ten seconds for a day" {
  (shortest, longest) = each((30m, 60m), (15m, 60m), (30m, 30m), (35m, 35m))
  most_held = 100 * ((longest + longest / 8).seconds() / 10 + 1)
  var arena = Arena.new(advised_segments(most_held, 65_536, shortest, longest))
  var rng = random.new(1), now = start + each(0s, 1000h)
  form = rng.bytes(100)
  for _ in 0..8640 {
    now += 10s
    _ = arena.allocate(form, now + rng.between(shortest.ms(), longest.ms()) * 1ms, now)
  }
}
