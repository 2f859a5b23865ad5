// A real arena has 2^32 slots, which take 64 GiB, so these tests lower the limit to two.
import ../expiring { arena_with_two_handles }
import ./helpers { at, text_of }

test "an allocation that's out of handles takes no space, and harms no item" {
  var arena = arena_with_two_handles()
  first = arena.allocate("a", at(1000), at(0))
  second = arena.allocate("b", at(1000), at(0))
  forecast = arena.forecast()

  // It would go in the open segment, in a new one of that band, or in a new band.
  (text, deadline) = each(("c", 1000), ("cdefghij", 1000), ("c", 2000))
  expect arena.allocate(text, at(deadline), at(0)) fails :out_of_handles
  expect arena.free_bytes() == 24 and arena.forecast() == forecast
  expect text_of(arena, first) == "a" and text_of(arena, second) == "b"
}

test "an arena that's out of handles can still extend an item, and reuse a freed one's slot" {
  var arena = arena_with_two_handles()
  first = arena.allocate("a", at(1000), at(0))
  second = arena.allocate("b", at(1000), at(0))
  arena.extend(second, at(2000), at(0))
  arena.free(first, at(0))
  third = arena.allocate("c", at(1000), at(0))
  expect arena.get(first, at(0)) is none and text_of(arena, third) == "c"
  expect arena.allocate("d", at(1000), at(0)) fails :out_of_handles
}

test "saves use up no handles" {
  var arena = arena_with_two_handles()
  first = arena.allocate("a", at(1000), at(0))
  for deadline in [1000, 2000, 4000] { arena.append_until(first, "a", at(deadline), at(0)) }
  second = arena.allocate("b", at(4000), at(0))
  arena.replace(first, "replaced", at(0))
  expect text_of(arena, first) == "replaced" and text_of(arena, second) == "b"
}

test "a clear gives back every slot at once" {
  var arena = arena_with_two_handles()
  for _ in 0..3 {
    for _ in 0..2 { _ = arena.allocate("a", at(1000), at(0)) }
    expect arena.allocate("a", at(1000), at(0)) fails :out_of_handles
    arena.clear()
  }
}

test "allocations that are out of handles still sweep, so expired slots come back" {
  var arena = arena_with_two_handles(), refusals = 0
  for _ in 0..2 { _ = arena.allocate("a", at(1000), at(0)) }
  for _ in 0..63 {
    _ = arena.allocate("b", at(2000), at(1000)) catch :out_of_handles { refusals += 1 }
  }

  // The arena's 64th allocation sweeps, and finds both slots.
  expect refusals == 61
}
