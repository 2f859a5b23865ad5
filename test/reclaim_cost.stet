// Checks that expiring or clearing a segment of 10,000 items takes about as long as for a segment
// of one.
import expiring { Arena }

const segment_count = 400
const segment_size = 10_000
const start = MonotonicTime.distant_past()

type Call = expire | clear

fn time_call(call: Call, items_per_segment: Int) -> Duration {
  var arena = Arena.new(segment_count, segment_size)
  bytes = List.filled(segment_size / items_per_segment, u8(1))
  for _ in 0..segment_count * items_per_segment { _ = arena.allocate(bytes, start + 1m, start) }

  before = Clock.monotonic()
  match call {
    :expire => arena.expire(start + 1h)
    :clear => arena.clear()
  }

  elapsed = Clock.monotonic() - before
  if arena.free_bytes() != segment_count * segment_size { panic("a segment wasn't reclaimed") }
  elapsed
}

fn costs_the_same(call: Call) -> Bool {
  // The best of several runs leaves out the pauses of a busy machine.
  var single = 1h, crowded = 1h
  for _ in 0..5 {
    single = min(single, time_call(call, 1))
    crowded = min(crowded, time_call(call, 10_000))
  }

  // The margin allows for cold caches. Even copying the items' slot numbers would exceed it.
  Console.print("{call.name} took {single} with one item per segment, and {crowded} with 10,000")
  crowded <= single * 5 + 200us
}

fn main() -> u8 {
  if costs_the_same(:expire) and costs_the_same(:clear) { 0 } else { 1 }
}
