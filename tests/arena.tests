// Tests of single calls, other than the saves and `clear`.
import expiring { Arena, Handle, Release }
import ./helpers { at, text_of }

test "an item is readable until its own deadline, although its segment lasts longer" {
  var arena = Arena.new(1, 16)
  early = arena.allocate("early", at(1000), at(0))
  late = arena.allocate("late", at(1020), at(0))
  expect text_of(arena, early, 999) == "early" and arena.deadline(early, at(999)) == at(1000)
  expect text_of(arena, early, 1000) is none and arena.deadline(early, at(1000)) is none
  expect text_of(arena, late, 1000) == "late"
}

test "a band's segments are reclaimed together when it ends" {
  var arena = Arena.new(3, 4)
  for deadline in [1000, 1010, 2000] { _ = arena.allocate("full", at(deadline), at(0)) }
  arena.expire(at(1023))
  expect arena.free_bytes() == 0
  arena.expire(at(1024))
  expect arena.free_bytes() == 8
}

test "an expired handle can't read the item that takes its place, even with an old time" {
  var arena = Arena.new(1, 4)
  first = arena.allocate("mine", at(1000), at(0))
  second = arena.allocate("ours", at(2000), at(1024))
  expect text_of(arena, second, 1024) == "ours"
  expect text_of(arena, first, each(0, 1024)) is none
}

test "an allocation says why it's refused" {
  var arena = Arena.new(1, 4)
  expect arena.allocate("a", at(5), at(5)) fails :deadline_passed
  expect arena.allocate("a", at(5), at(0)) fails :deadline_passed
  expect arena.allocate("large", at(1000), at(5)) fails :too_large

  _ = arena.allocate("abc", at(1000), at(5))
  expect arena.allocate("de", at(1000), at(5)) fails :full
  expect arena.allocate("d", at(2000), at(5)) fails :full
}

test "an empty item can be read, and takes one byte" {
  var arena = Arena.new(1, 1)
  empty = arena.allocate("", MonotonicTime.distant_future(), at(0))
  expect text_of(arena, empty, 0) == ""
  expect arena.allocate("", MonotonicTime.distant_future(), at(0)) fails :full
}

test "an item can be changed in place" {
  var arena = Arena.new(1, 8)
  first = arena.allocate("abc", at(1000), at(0))
  second = arena.allocate("def", at(1000), at(0))
  if edit arena.get(first, at(0)) is some(bytes) { bytes.fill('x') }
  expect text_of(arena, first, 0) == "xxx" and text_of(arena, second, 0) == "def"
}

test "a segment comes back as soon as its last item is freed, and no sooner" {
  var arena = Arena.new(1, 8)
  first = arena.allocate("abc", at(1000), at(0))
  second = arena.allocate("def", at(1000), at(0))
  expect arena.free(first, at(1))
  expect text_of(arena, first, 1) is none and text_of(arena, second, 1) == "def"
  expect arena.free_bytes() == 0

  expect arena.free(second, at(2))
  expect arena.free_bytes() == 8
}

test "freeing an item that's gone doesn't touch its successor" {
  var arena = Arena.new(1, 8)
  first = arena.allocate("abc", at(1000), at(0))
  arena.free(first, at(0))
  second = arena.allocate("def", at(1000), at(0))
  expect not arena.free(first, at(0))
  expect text_of(arena, second, 0) == "def"
  expect not arena.free(second, at(1000))
}

// Stores each letter as an item of its own.
fn Arena.letters(edit self, letters: Str, deadline: Int, now: Int = 0) -> List<Handle> {
  letters.bytes.map(letter => @allocate([letter], at(deadline), at(now)))
}

fn Arena.free_all(edit self, handles: [Handle], now: Int = 0) {
  for handle in handles { expect @free(handle, at(now)) }
}

fn Arena.survivors(self, handles: [Handle], now: Int = 0) -> Text {
  handles.filter_map(handle => text_of(self, handle, now)).join("")
}

test "two sparse segments merge, even in a full arena, and handles follow" {
  var arena = Arena.new(2, 8)
  handles = arena.letters("abcdefghijklmnop", 1000)
  arena.free_all(handles[..5])
  arena.free_all(handles[8..12])
  expect arena.free_bytes() == 0

  arena.free(handles[12], at(0))
  expect arena.free_bytes() == 8 and arena.survivors(handles) == "fghnop"
}

test "segments merge only if their survivors fit" {
  (letters, free_bytes) = each(("abcdefghijklm", 8), ("abcdefghijklmn", 0))
  var arena = Arena.new(2, 8)
  handles = arena.letters(letters, 1000)
  arena.free_all(handles[..5])
  expect arena.free_bytes() == free_bytes and arena.survivors(handles) == letters[5..]
}

test "a wide band merges with a narrow one only if they end together" {
  (deadline, free_bytes) = each((1020, 8), (1010, 0), (1030, 0))
  var arena = Arena.new(3, 8)
  wide = arena.letters("abcdefgh", 1000)
  narrow = arena.letters("ijklmnopqr", deadline, now: 900)
  arena.free_all(wide[..7], now: 900)
  expect arena.free_bytes() == free_bytes
  expect arena.survivors(wide + narrow, now: 900) == "hijklmnopqr"
}

test "a merge drops the items that have expired" {
  var arena = Arena.new(2, 8)
  _ = arena.letters("abc", 970)
  later = arena.letters("defgh", 1020)

  // The holes in the second segment mean that the merge has to move the items of both.
  arena.free_all(arena.letters("ijklmnop", 970)[1..])
  arena.free_all(later, now: 1000)
  expect arena.free_bytes() == 16
}

test "the holes in a sparse segment are reused, although it has no partner" {
  var arena = Arena.new(1, 8)
  handles = arena.letters("abcdefgh", 1000)
  arena.free_all(handles[1..6])
  added = arena.allocate("12345", at(1000), at(0))
  expect arena.survivors(handles + [added]) == "agh12345"
}

test "compaction doesn't write over an item that arrived between two users of one slot" {
  var arena = Arena.new(1, 16)
  first = arena.allocate("abc", at(1000), at(0))
  kept = arena.allocate("de", at(1000), at(0))
  padding = arena.allocate("fghijklm", at(1000), at(0))
  arena.free(first, at(0))
  second = arena.allocate("123", at(1000), at(0))
  arena.free(padding, at(0))
  third = arena.allocate("45678901234", at(1000), at(0))
  expect arena.survivors([first, kept, padding, second, third]) == "de12345678901234"
}

test "items keep their bytes as the memory grows to each large segment, up to the last" {
  (segment_count, segment_size) = each((12, 1_000_000), (10, 1 << 20), (4, 3 << 20))
  var arena = Arena.new(segment_count, segment_size)
  handles = List.filled_by(segment_count, i => arena.allocate("{i}", at(1000 << i), at(0)))
  for i, handle in handles { expect text_of(arena, handle, 0) == "{i}" }
  expect arena.allocate("x", at(1), at(0)) fails :full
}

test "items keep their bytes as a large segment is added, however full the others are" {
  var arena = Arena.new(4, 3 << 20)
  sizes = [each(0, 5000, 100_000, 400_000, 900_000), each(1, 400_000), 5000, 1]
  contents = sizes.map(size => List.filled_by(size, i => u8.wrap(size + i + i / 256)))
  handles = List.filled_by(4, i => arena.allocate(contents[i], at(1000 << i), at(0)))
  for i, handle in handles { expect arena.get(handle, at(0))?.list() == contents[i] }
}

test "an item of 64 KiB survives a merge, and an extension to the end of time" {
  size = each(65_535, 65_536)
  var arena = Arena.new(2, 200_000)
  contents = List.filled_by(size, i => u8.wrap(i / 3))
  padding = arena.allocate(List.filled(130_000, u8(1)), at(1000), at(0))
  large = arena.allocate(contents, at(1000), at(0))
  _ = arena.allocate(List.filled(10_000, u8(2)), at(1000), at(0))
  arena.free(padding, at(0))
  expect arena.free_bytes() == 200_000

  arena.extend(large, MonotonicTime.distant_future(), at(0))
  expect arena.get(large, at(1 << 59)) is some(bytes) and bytes == contents
}

test "a large item doesn't strand the room in a sparse segment" {
  var arena = Arena.new(2, 8)
  handles = ["ab", "cdefghij", "klmnop"].map(text => arena.allocate(text, at(1000), at(0)))
  expect arena.survivors(handles) == "abcdefghijklmnop"
}

test "an extended item outlives the segment that it started in" {
  var arena = Arena.new(2, 8)
  handles = arena.letters("ab", 1000)
  arena.extend(handles[1], at(2000), at(0))
  _ = arena.allocate("overlaid", at(5000), at(1024))
  expect arena.survivors(handles, now: 1999) == "b" and arena.survivors(handles, now: 2000) == ""
}

test "a full arena can extend an item within its band, or one that's alone" {
  var arena = Arena.new(1, 8)
  handles = arena.letters("ab", 1000)
  arena.extend(handles[0], at(1024), at(0))
  expect arena.extend(handles[0], at(1025), at(0)) fails :full
  expect arena.deadline(handles[0], at(0)) == at(1024) and arena.survivors(handles) == "ab"

  arena.free(handles[1], at(0))
  arena.extend(handles[0], at(5000), at(0))
  arena.expire(at(4999))
  expect arena.survivors(handles) == "a" and arena.free_bytes() == 0
}

test "extending neither shortens a life nor revives an item" {
  var arena = Arena.new(2, 8)
  handle = arena.allocate("a", at(1000), at(0))
  expect arena.extend(handle, at(999), at(0)) fails :earlier_deadline
  arena.extend(handle, at(1000), at(999))
  expect arena.extend(handle, at(2000), at(1000)) fails :gone
  expect arena.extend(handle, at(2000), at(0)) fails :gone
}

test "the forecast follows allocations, extensions and frees" {
  var arena = Arena.new(4, 1)
  expect arena.forecast() == []

  handles = arena.letters("abc", 1000)
  arena.extend(handles[0], at(2000), at(0))
  expect arena.forecast() == [
    Release { at: at(1024), bytes: 2, free_bytes: 3 },
    Release { at: at(2048), bytes: 1, free_bytes: 4 },
  ]

  arena.free_all(handles[1..])
  expect arena.forecast() == [Release { at: at(2048), bytes: 1, free_bytes: 4 }]
}

test "a refused allocation succeeds at the time that space was promised" {
  var arena = Arena.new(2, 4)
  for deadline in [2000, 1000] { _ = arena.allocate("full", at(deadline), at(0)) }
  expect arena.available_at(0, at(7)) == at(1024) and arena.available_at(0, at(1500)) == at(1500)
  expect arena.available_at(4, at(7)) == at(1024) and arena.available_at(4, at(1500)) == at(1500)
  expect arena.available_at(5, at(7)) == at(2048)
  expect arena.available_at(9, at(7)) is none

  expect arena.allocate("next", at(9000), at(1023)) fails :full
  _ = arena.allocate("next", at(9000), at(1024))
}

test "a refused empty item succeeds at the time that space was promised" {
  var arena = Arena.new(1, 4)
  _ = arena.allocate("full", at(1000), at(0))
  expect arena.allocate("", at(9000), at(7)) fails :full
  expect arena.available_at(0, at(7)) == at(1024)
  _ = arena.allocate("", at(9000), at(1024))
}
