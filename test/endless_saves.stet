// Saves the same two items a million times in a full arena, and checks that memory doesn't grow.
import expiring { Arena }
import random
import ./support/checks { check_item, peak_memory }

fn main() -> u8 {
  now = MonotonicTime.distant_past()
  var arena = Arena.new(1, 64), rng = random.new(1), early_peak = 0
  var saved = List.filled_by(2, _ => rng.bytes(10))
  handles = saved.map(bytes => arena.allocate(bytes, now + 1000us, now))
  for turn in 0..1_000_000 {
    if turn == 10_000 { early_peak = peak_memory() }
    size = rng.between(0, 32)
    saved[turn % 2] = rng.bytes(size)
    arena.replace(handles[turn % 2], saved[turn % 2], now)
    for i, handle in handles { check_item(arena, handle, saved[i], now) }
  }

  // Keeping even one byte for each save would exceed the margin.
  growth = peak_memory() - early_peak
  Console.print("memory grew by {growth} bytes")
  if growth < 500_000 { 0 } else { 1 }
}
