// Fills, reads and clears an arena a hundred thousand times, and checks that memory doesn't grow.
import expiring { Arena }
import ./support/checks { check_item, peak_memory }

const item_count = 32

fn contents(round: Int, item: Int) -> [u8; 8] { u64(round * item_count + item).le_bytes() }

fn main() -> u8 {
  now = MonotonicTime.distant_past()
  var arena = Arena.new(4, 64), early_peak = 0
  for round in 0..100_000 {
    if round == 1000 { early_peak = peak_memory() }
    handles = List.filled_by(item_count, i => arena.allocate(contents(round, i), now + 1000us, now))
    for i, handle in handles { check_item(arena, handle, contents(round, i), now) }

    arena.clear()
    if handles.any(handle => arena.has(handle, now)) { panic("an item outlived the clear") }
    if arena.free_bytes() != 256 { panic("a segment wasn't reclaimed") }
  }

  // Keeping even one segment's number for each round would exceed the margin.
  growth = peak_memory() - early_peak
  Console.print("memory grew by {growth} bytes")
  if growth < 300_000 { 0 } else { 1 }
}
