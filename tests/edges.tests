// Answers that are easy to change by accident, and that a caller could notice.
import expiring { AllocateError, Arena, ExtendError, Handle, SaveError }
import ./helpers { add_item, at, releases, text_of }

test "a read with an earlier time finds an item until an edit has reached its deadline" {
  var arena = Arena.new(1, 8)
  a = add_item(edit arena, "abc")
  expect text_of(arena, a, 1000) is none
  expect text_of(arena, a, 999) == "abc"

  arena.expire(at(1000))
  expect text_of(arena, a, 999) is none
  expect arena.free_bytes() == 0 and releases(arena) == [(1024, 8)]
}

test "an allocation whose times are swapped moves the arena's time on, even past a clear" {
  var arena = Arena.new(4, 8)
  a = add_item(edit arena, "abc")
  b = add_item(edit arena, "def", 4000)
  expect arena.allocate("x", at(0), at(2000)) fails :deadline_passed
  expect text_of(arena, a) is none and text_of(arena, b) == "def" and arena.free_bytes() == 24

  arena.clear()
  expect add_item(edit arena, "x", 2000) fails :deadline_passed
  add_item(edit arena, "x", 2001)
  expect releases(arena) == [(2001, 8)]
}

test "the holes in a segment that's exactly half full aren't reused" {
  var arena = Arena.new(1, 8)
  a = add_item(edit arena, "aaaa")
  b = add_item(edit arena, "bbbb")
  arena.free(a, at(0))
  expect add_item(edit arena, "c") fails :full

  arena.replace(b, "bbb", at(0))
  c = add_item(edit arena, "ccccc")
  expect text_of(arena, b) == "bbb" and text_of(arena, c) == "ccccc"
}

test "an expired neighbor counts against an item until a save drops it" {
  var arena = Arena.new(1, 16)
  a = add_item(edit arena, "aaa")
  add_item(edit arena, "bbbbbbbb", 970)
  expect arena.extend(a, at(4000), at(980)) fails :full
  expect arena.append(a, "123456", at(980)) fails :full
  expect text_of(arena, a, 980) == "aaa"

  arena.append(a, "12345", at(980))
  arena.extend(a, at(4000), at(980))
  expect text_of(arena, a, 3999) == "aaa12345" and releases(arena) == [(4096, 16)]
}

test "available_at answers from the caller's time, and a read reclaims nothing" {
  var arena = Arena.new(2, 8)
  a = add_item(edit arena, "aaaaaaaa")
  arena.expire(at(500))
  expect arena.available_at(-1, at(100)) == at(100) and arena.available_at(8, at(100)) == at(100)
  expect arena.available_at(9, at(100)) == at(1024)

  expect text_of(arena, a, 5000) is none
  expect arena.free_bytes() == 8 and releases(arena) == [(1024, 8)]
  expect arena.available_at(9, at(5000)) == at(5000) and arena.available_at(17, at(5000)) is none
}

test "a handle is a map's key, which outlasts a move and differs from its successor" {
  var arena = Arena.new(2, 8), owners = Map<Handle, Text>()
  a = add_item(edit arena, "a")
  owners[a] = "ann"
  arena.free(a, at(0))
  b = add_item(edit arena, "b")
  owners[b] = "bob"
  arena.extend(b, at(4000), at(0))
  expect owners.size == 2 and owners.get(a) == "ann" and owners.get(b) == "bob"
}

test "each error has the same text from every call that can give it" {
  expect "{AllocateError.deadline_passed}" == "the deadline has already passed"
  expect "{AllocateError.out_of_handles}" == "all of the arena's 2^32 handle slots are in use"
  expect each("{AllocateError.too_large}", "{SaveError.too_large}")
    == "the item is larger than the arena's segment_size"
  expect each("{AllocateError.full}", "{ExtendError.full}", "{SaveError.full}")
    == "all segments that the arena's segment_count allows are in use"
  expect each("{ExtendError.gone}", "{SaveError.gone}") == "the item has expired or been freed"
  expect each("{ExtendError.earlier_deadline}", "{SaveError.earlier_deadline}")
    == "the new deadline is earlier than the item's current one"
}

test "a copy of an arena with large segments can grow after the original is cleared" {
  size = 4 << 20
  var original = Arena.new(4, size)
  a = add_item(edit original, "aaa")
  b = add_item(edit original, "bbb", 2000)
  var arena = copy original
  original.clear()

  added = "x".repeat(1_000_000)
  c = add_item(edit arena, "ccc", 4000)
  arena.append(a, added, at(0))
  d = add_item(edit arena, "ddd", 8000)
  expect text_of(arena, a) == "aaa" + added and text_of(arena, b) == "bbb"
  expect text_of(arena, c) == "ccc" and text_of(arena, d) == "ddd"
  expect arena.free_bytes() == 0
  expect releases(arena) == [(1024, size), (2048, size), (4096, size), (8192, size)]
}
