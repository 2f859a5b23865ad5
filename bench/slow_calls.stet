// Times the slow calls that README.md warns of: saves in a full arena, and the first use of a large
// segment.
import expiring { Arena, Handle }
import random

const now = MonotonicTime.distant_past()

// Fills 64 MiB with items of 100 bytes, and then saves some with about the same size.
fn time_full_saves(segment_size: Int) {
  var arena = Arena.new((64 << 20) / segment_size, segment_size), rng = random.new(1)
  var handles = List<Handle>()
  bytes = rng.bytes(110)
  loop {
    handles.push(arena.allocate(bytes[..100], now + 1h, now) catch :full { break })
  }

  before = Clock.monotonic()
  for _ in 0..20_000 {
    handle = handles[rng.below(handles.size)]
    arena.replace(handle, bytes[..rng.between(90, 110)], now) catch :full {}
  }

  Console.print("20,000 saves in full segments of {segment_size}: {Clock.monotonic() - before}")
}

// The first segment has just too much in it for the rest to be skipped.
fn time_second_segment(segment_size: Int) {
  var arena = Arena.new(2, segment_size)
  _ = arena.allocate(List.filled(segment_size / 16, u8(1)), now + 1m, now)
  before = Clock.monotonic()
  _ = arena.allocate("x", now + 1h, now)
  Console.print("first use of a segment of {segment_size}: {Clock.monotonic() - before}")
}

fn main() {
  for segment_size in [64 << 10, 4 << 20] { time_full_saves(segment_size) }
  for segment_size in [64 << 10, 4 << 20, 64 << 20] {
    for _ in 0..3 { time_second_segment(segment_size) }
  }
}
