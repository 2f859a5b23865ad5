// Checks that a large or long-lived item costs little memory, even after 5 million others.
import expiring { Arena }
import ./support/checks { check_item, peak_memory }

const now = MonotonicTime.distant_past()

// Allocates such an item before the others and one after, and returns the program's peak so far.
fn peak_with(size: Int, deadline: MonotonicTime) -> Int {
  var arena = Arena.new(32_768)
  contents = List.filled_by(size, i => u8.wrap(i / 3))
  first = arena.allocate(contents, deadline, now)
  others = List.filled_by(5_000_000, i => arena.allocate([u8.wrap(i); 100], now + 10m, now))
  last = arena.allocate(contents, deadline, now)
  for handle in [first, last] { check_item(arena, handle, contents, now) }
  for i, handle in others { check_item(arena, handle, [u8.wrap(i); 100], now) }
  peak_memory()
}

fn main() -> u8 {
  ordinary = peak_with(65_535, now + 10m)
  large = peak_with(65_536, now + 10m)
  endless = peak_with(100, MonotonicTime.distant_future())
  Console.print("the peak went from {ordinary} bytes to {large}, and then to {endless}")
  if endless - ordinary < 8_000_000 { 0 } else { 1 }
}
