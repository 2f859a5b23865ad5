import expiring { Arena }
import random
import ./helpers { add_item, at, releases, text_of }

test "an item can be saved again until its deadline" {
  var arena = Arena.new(4, 32)
  a = add_item(edit arena, "name=Ann")
  arena.append(a, "&age=30", at(0))
  expect text_of(arena, a) == "name=Ann&age=30" and arena.deadline(a, at(0)) == at(1000)
  arena.replace(a, "", at(0))
  expect text_of(arena, a) == ""
  arena.append(a, "x", at(999))
  expect text_of(arena, a, 999) == "x"
  expect arena.replace_until(a, "y", at(2000), at(1000)) fails :gone
  expect arena.append_until(a, "y", at(each(999, 2000)), at(0)) fails :gone
}

test "a save gives the first reason to refuse it, and leaves the item as it was" {
  var arena = Arena.new(4, 8)
  a = add_item(edit arena, "abcde")
  expect arena.append_until(a, "fghi", at(999), at(0)) fails :earlier_deadline
  expect arena.append_until(a, "fghi", at(2000), at(0)) fails :too_large
  expect text_of(arena, a) == "abcde" and arena.deadline(a, at(0)) == at(1000)
  arena.append(a, "fgh", at(0))
  expect text_of(arena, a) == "abcdefgh"

  arena.free(a, at(0))
  b = add_item(edit arena, "new")
  expect arena.replace(a, each("1", "123456789"), at(0)) fails :gone
  expect text_of(arena, b) == "new"
}

test "a saved item changes band only if it would outlive its own" {
  var arena = Arena.new(4, 16)
  a = add_item(edit arena, "aaaa")
  b = add_item(edit arena, "bbbb")
  arena.append_until(a, "cc", at(2000), at(500))
  expect arena.free_bytes() == 32 and releases(arena) == [(1024, 16), (2048, 16)]
  arena.replace(b, "bbbbbb", at(900))
  expect text_of(arena, b, 900) == "bbbbbb" and releases(arena) == [(1024, 16), (2048, 16)]
  expect text_of(arena, a, 1999) == "aaaacc" and text_of(arena, a, 2000) is none
}

test "segments merge as their items shrink" {
  var arena = Arena.new(4, 16)
  handles = List.filled_by(4, _ => add_item(edit arena, "12345678"))
  expect arena.free_bytes() == 32
  for i, handle in handles { arena.replace(handle, "#{i}", at(0)) }
  expect arena.free_bytes() == 48 and releases(arena) == [(1024, 16)]
  for i, handle in handles { expect text_of(arena, handle) == "#{i}" }
}

test "a refused save succeeds at the time that space was promised" {
  var arena = Arena.new(2, 8)
  a = add_item(edit arena, "aaaa", 4000)
  b = add_item(edit arena, "bbbb", 4000)
  add_item(edit arena, "cccccccc")
  expect arena.append(a, "1", at(0)) fails :full
  expect arena.available_at(5, at(0)) == at(1024)
  arena.append(a, "1", at(1024))
  expect releases(arena) == [(4096, 16)]
  expect text_of(arena, a) == "aaaa1" and text_of(arena, b) == "bbbb"
}

test "a refused save still reclaims what's due" {
  var arena = Arena.new(2, 4)
  a = add_item(edit arena, "aaaa", 4000)
  add_item(edit arena, "bbbb")
  expect arena.append(a, "1", at(1024)) fails :too_large
  expect arena.free_bytes() == 4
}

test "an append finds the item's bytes after making room has moved them" {
  var arena = Arena.new(2, 16)
  padding = add_item(edit arena, "0123456789")
  a = add_item(edit arena, "abc")
  b = add_item(edit arena, "xyz")
  arena.free(padding, at(0))
  arena.append(a, "defghij", at(0))
  expect text_of(arena, a) == "abcdefghij"
    and text_of(arena, b) == "xyz"
    and arena.free_bytes() == 16
}

test "an item can grow past 64 KiB, shrink again, and last until the end of time" {
  var arena = Arena.new(3, 100_000)
  contents = List.filled_by(65_536, i => u8.wrap(i / 3))
  a = arena.allocate(contents[..65_535], at(1000), at(0))
  if each(false, true) { add_item(edit arena, "neighbor") }
  arena.append(a, contents[65_535..], at(0))
  expect arena.get(a, at(0)) is some(bytes) and bytes == contents

  arena.replace(a, "small", at(0))
  arena.append_until(a, "", MonotonicTime.distant_future(), at(0))
  expect text_of(arena, a, 1 << 59) == "small"
}

test "an append keeps the item's bytes as it moves them to a segment that has never been used" {
  var arena = Arena.new(13, 1 << 20)
  handles = List.filled_by(12, i => add_item(edit arena, "{i}"))
  for i, handle in handles { arena.append_until(handle, "!", at(2000 << i), at(0)) }
  for i, handle in handles { expect text_of(arena, handle) == "{i}!" }
}

test "an item can grow in place into memory that has never been used" {
  var arena = Arena.new(1)
  a = add_item(edit arena, "a")
  arena.append(a, "b".repeat(65_535), at(0))
  expect text_of(arena, a) == "a" + "b".repeat(65_535)
}

test "a full arena takes a save that's no larger, within the item's band" {
  var arena = Arena.new(1, 8)
  a = add_item(edit arena, "aaaa")
  b = add_item(edit arena, "bbbb")
  text = each("", "1", "1234")
  arena.replace_until(a, text, at(1024), at(0))
  arena.append(a, "", at(0))
  expect text_of(arena, a, 1023) == text and text_of(arena, b) == "bbbb"
}

test "a save that's no larger, and is refused for its new deadline, succeeds without it" {
  var arena = Arena.new(1, 8)
  a = add_item(edit arena, "aaaa")
  add_item(edit arena, "bbbb")
  text = each("", "1", "1234")
  expect arena.replace_until(a, text, at(2000), at(999)) fails :full
  arena.replace(a, text, at(999))
  expect text_of(arena, a, 999) == text and arena.deadline(a, at(999)) == at(1000)
}

test "a segment's last item grows into the room after it, and no further" {
  var arena = Arena.new(1, 8)
  a = add_item(edit arena, "aaaa")
  b = add_item(edit arena, "b")
  arena.append(b, "12", at(0))
  c = add_item(edit arena, "c")
  expect arena.append(each(a, b, c), "3", at(0)) fails :full
  expect text_of(arena, a) == "aaaa" and text_of(arena, b) == "b12" and text_of(arena, c) == "c"
}

test "the bytes that a save gives up are reused once the segment is less than half full" {
  var arena = Arena.new(1, 8)
  a = add_item(edit arena, "aaaaaaaa")
  arena.replace(a, "123", at(0))
  b = add_item(edit arena, "bbbbb")
  expect text_of(arena, a) == "123" and text_of(arena, b) == "bbbbb"
}

test "a full arena takes a save that fits beside the item's neighbors, within its band" {
  var arena = Arena.new(1, 16)
  a = add_item(edit arena, "aaaaaa")
  b = add_item(edit arena, "bbbbbb")
  c = add_item(edit arena, "cccc")
  arena.replace(a, "123456", at(0))
  expect arena.append(a, "7", at(0)) fails :full
  expect text_of(arena, a) == "123456" and text_of(arena, b) == "bbbbbb"

  arena.free(c, at(0))
  arena.append_until(a, "7890", at(1024), at(0))
  expect arena.replace_until(a, "x", at(2000), at(0)) fails :full
  expect text_of(arena, a) == "1234567890" and arena.deadline(a, at(0)) == at(1024)
  expect text_of(arena, b) == "bbbbbb" and arena.deadline(b, at(0)) == at(1000)
}

test "a full arena takes any save of an item that's alone in its segment" {
  var arena = Arena.new(1, 16)
  a = add_item(edit arena, "0123456789")
  arena.append_until(a, "abcdef", at(4000), at(0))
  expect text_of(arena, a) == "0123456789abcdef"
  expect arena.free_bytes() == 0 and releases(arena) == [(4096, 16)]
}

test "an item that's alone can grow over the hole in front of it" {
  var arena = Arena.new(1, 8)
  padding = add_item(edit arena, "123")
  a = add_item(edit arena, "abcde")
  arena.free(padding, at(0))
  arena.append(a, "fgh", at(0))
  expect text_of(arena, a) == "abcdefgh" and releases(arena) == [(1024, 8)]
}

test "a full arena takes a save that fits in the open segment of the band where it will be" {
  var arena = Arena.new(2, 8)
  deadline = each(1000, 4000)
  a = add_item(edit arena, "aaaa")
  b = add_item(edit arena, "bbbb")
  c = add_item(edit arena, "cc", deadline)
  expect arena.append_until(a, "123", at(deadline), at(0)) fails :full
  arena.append_until(a, "12", at(deadline), at(0))
  expect text_of(arena, a) == "aaaa12" and text_of(arena, b) == "bbbb" and text_of(arena, c) == "cc"
}

test "a save that squeezes in beside its neighbors doesn't strand the open segment's room" {
  var arena = Arena.new(2, 8)
  a = add_item(edit arena, "aaa")
  b = add_item(edit arena, "bbb")
  add_item(edit arena, "ccccc")
  arena.append(a, "12", at(0))
  d = add_item(edit arena, "ddd")
  expect text_of(arena, a) == "aaa12" and text_of(arena, b) == "bbb" and text_of(arena, d) == "ddd"
}

test "a save that squeezes in beside an expired neighbor doesn't bring it back" {
  var arena = Arena.new(1, 8)
  a = add_item(edit arena, "aaa", 1020)
  b = add_item(edit arena, "bbb", 970)
  arena.append(a, "12", at(1000))
  expect text_of(arena, a) == "aaa12" and text_of(arena, b) is none
  arena.append(a, "345", at(1000))
  expect text_of(arena, a) == "aaa12345"
}

test "an arena of twice the bytes held, plus a segment for the band, refuses no save" (seed: u32) {
  most_held = 160
  var rng = random.new(seed), arena = Arena.new(2 * most_held / 32 + 1, 32)
  var sizes = List.filled(12, 1)
  handles = sizes.map(_ => add_item(edit arena, "x"))
  for _ in 0..500 {
    index = rng.below(handles.size)
    sizes[index] = min(rng.between(1, 32), most_held - sizes.sum() + sizes[index])
    arena.replace(handles[index], rng.bytes(sizes[index]), at(0))
    expect releases(arena) is [(1024, in_use)] and in_use <= 2 * sizes.sum() + 32
  }
}

test "a save that's given a deadline and then the time, as an allocation is, loses no item" {
  now = at(0)
  var arena = Arena.new(16)
  a = arena.allocate("ann", now + 10m, now)
  b = arena.allocate("bob", now + 15m, now)
  arena.replace_until(a, "anna", now + 20m, now)
  expect arena.deadline(a, now) == now + 20m
  arena.append_until(a, "!", now + 30m, now)
  expect arena.get(a, now + 30m - 1us)?.utf8() == "anna!" and not arena.has(a, now + 30m)
  expect arena.get(b, now + 15m - 1us)?.utf8() == "bob" and not arena.has(b, now + 15m)
  _ = arena.allocate("c", now + 10m, now)
}
