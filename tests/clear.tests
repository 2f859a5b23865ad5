import expiring { Arena, Handle, Release }

// Seen from time 0, the deadlines 1000 and 4000 are in bands that end at 1024 and 4096.
fn at(micros: Int) -> MonotonicTime { MonotonicTime.distant_past() + micros * 1us }

fn Arena.item(edit self, text: Str, deadline: Int = 1000) -> ignorable Handle {
  @allocate(text, at(deadline), at(0))
}

test "after a clear, no item can be read and the whole capacity is free" {
  var arena = Arena.new(4, 16)
  handles = [arena.item("aaaaaaaaaa"), arena.item("bbbbbbbbbb"), arena.item("cccc", 4000)]
  expect arena.free_bytes() == 16

  arena.clear()
  for handle in handles {
    expect arena.get(handle, at(0)) is none and not arena.has(handle, at(0))
    expect arena.deadline(handle, at(0)) is none
  }

  expect arena.free_bytes() == 64 and arena.forecast().is_empty()
  expect arena.available_at(64, at(0)) == at(0) and arena.available_at(65, at(0)) is none
}

fn Arena.expect_gone(edit self, handle: Handle) {
  expect @get(handle, at(0)) is none
  expect not @free(handle, at(0))
  expect @extend(handle, at(2000), at(0)) fails :gone
  expect @replace(handle, "x", at(0)) fails :gone
  expect @append(handle, "x", at(0)) fails :gone
}

test "a cleared item is gone to every call" {
  var arena = Arena.new(4, 16)
  a = arena.item("abc")
  arena.clear()
  arena.expect_gone(a)
  expect arena.free_bytes() == 64
}

test "a cleared item's handle can't reach the items that take its place" {
  var arena = Arena.new(4, 16)
  var cleared: List<Handle> = [arena.item("old")]
  for _ in 0..3 {
    arena.clear()
    newest = arena.item("new")
    for handle in cleared { arena.expect_gone(handle) }
    expect arena.get(newest, at(0))?.utf8() == "new"
    cleared.push(newest)
  }
}

test "clearing a full arena makes room" {
  var arena = Arena.new(1, 8)
  arena.item("aaaaaaaa", 4000)
  expect arena.item("12345678") fails :full

  arena.clear()
  b = arena.item("12345678")
  expect arena.get(b, at(0))?.utf8() == "12345678" and arena.free_bytes() == 0
  expect arena.forecast() == [Release { at: at(1024), bytes: 8, free_bytes: 8 }]
}

test "the end of a cleared band doesn't reclaim the segment that it had" {
  var arena = Arena.new(2, 8)
  arena.item("aaaaaaaa")
  arena.clear()
  b = arena.item("bbbb", 4000)
  arena.append(b, "cc", at(1024))
  expect arena.get(b, at(1024))?.utf8() == "bbbbcc" and arena.free_bytes() == 8
  expect arena.forecast() == [Release { at: at(4096), bytes: 8, free_bytes: 16 }]
}

test "an empty arena can be cleared, and keeps its time" {
  var arena = Arena.new(2, 8)
  arena.clear()
  arena.clear()
  expect arena.free_bytes() == 16

  arena.expire(at(500))
  arena.clear()
  expect arena.item("a", 400) fails :deadline_passed
  arena.item("a", 1000)
  expect arena.forecast() == [Release { at: at(1024), bytes: 8, free_bytes: 16 }]
}

test "a clear frees an item that's large, or lasts until the end of time" {
  var arena = Arena.new(1, 100_000)
  deadline = each(at(1000), MonotonicTime.distant_future())
  a = arena.allocate("a".repeat(each(0, 100_000)), deadline, at(0))
  arena.clear()
  expect arena.free_bytes() == 100_000 and arena.forecast().is_empty()

  b = arena.item("b", 4000)
  arena.expect_gone(a)
  expect arena.get(b, at(0))?.utf8() == "b" and arena.deadline(b, at(0)) == at(4000)
}

test "a clear neither gives out the spare segment nor loses it" {
  var arena = Arena.new(1, 8)
  for _ in 0..3 {
    a = arena.item("aaaaaaaa")
    expect arena.item("b") fails :full
    arena.extend(a, at(4000), at(0))  // This goes by way of the spare one.
    arena.clear()
    expect arena.free_bytes() == 8
  }
}
