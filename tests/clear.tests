import expiring { Arena, Handle, Release }
import ./helpers { add_item, at, text_of }

test "after a clear, no item can be read and the whole capacity is free" {
  var arena = Arena.new(4, 16)
  handles = [
    add_item(edit arena, "aaaaaaaaaa"),
    add_item(edit arena, "bbbbbbbbbb"),
    add_item(edit arena, "cccc", 4000),
  ]
  expect arena.free_bytes() == 16

  arena.clear()
  for handle in handles {
    expect arena.get(handle, at(0)) is none and not arena.has(handle, at(0))
    expect arena.deadline(handle, at(0)) is none
  }

  expect arena.free_bytes() == 64 and arena.forecast().is_empty()
  expect arena.available_at(64, at(0)) == at(0) and arena.available_at(65, at(0)) is none
}

fn Arena.expect_gone(edit self, handle: Handle) {
  expect @get(handle, at(0)) is none
  expect not @free(handle, at(0))
  expect @extend(handle, at(2000), at(0)) fails :gone
  expect @replace(handle, "x", at(0)) fails :gone
  expect @append(handle, "x", at(0)) fails :gone
}

test "a cleared item is gone to every call" {
  var arena = Arena.new(4, 16)
  a = add_item(edit arena, "abc")
  arena.clear()
  arena.expect_gone(a)
  expect arena.free_bytes() == 64
}

test "a cleared item's handle can't reach the items that take its place" {
  var arena = Arena.new(4, 16)
  var cleared: List<Handle> = [add_item(edit arena, "old")]
  for _ in 0..3 {
    arena.clear()
    newest = add_item(edit arena, "new")
    for handle in cleared { arena.expect_gone(handle) }
    expect text_of(arena, newest) == "new"
    cleared.push(newest)
  }
}

test "clearing a full arena makes room" {
  var arena = Arena.new(1, 8)
  add_item(edit arena, "aaaaaaaa", 4000)
  expect add_item(edit arena, "12345678") fails :full

  arena.clear()
  b = add_item(edit arena, "12345678")
  expect text_of(arena, b) == "12345678" and arena.free_bytes() == 0
  expect arena.forecast() == [Release { at: at(1024), bytes: 8, free_bytes: 8 }]
}

test "the end of a cleared band doesn't reclaim the segment that it had" {
  var arena = Arena.new(2, 8)
  add_item(edit arena, "aaaaaaaa")
  arena.clear()
  b = add_item(edit arena, "bbbb", 4000)
  arena.append(b, "cc", at(1024))
  expect text_of(arena, b, 1024) == "bbbbcc" and arena.free_bytes() == 8
  expect arena.forecast() == [Release { at: at(4096), bytes: 8, free_bytes: 16 }]
}

test "an empty arena can be cleared, and keeps its time" {
  var arena = Arena.new(2, 8)
  arena.clear()
  arena.clear()
  expect arena.free_bytes() == 16

  arena.expire(at(500))
  arena.clear()
  expect add_item(edit arena, "a", 400) fails :deadline_passed
  add_item(edit arena, "a", 1000)
  expect arena.forecast() == [Release { at: at(1024), bytes: 8, free_bytes: 16 }]
}

test "a clear frees an item that's large, or lasts until the end of time" {
  var arena = Arena.new(1, 100_000)
  deadline = each(at(1000), MonotonicTime.distant_future())
  a = arena.allocate("a".repeat(each(0, 100_000)), deadline, at(0))
  arena.clear()
  expect arena.free_bytes() == 100_000 and arena.forecast().is_empty()

  b = add_item(edit arena, "b", 4000)
  arena.expect_gone(a)
  expect text_of(arena, b) == "b" and arena.deadline(b, at(0)) == at(4000)
}

test "a clear neither gives out the spare segment nor loses it" {
  var arena = Arena.new(1, 8)
  for _ in 0..3 {
    a = add_item(edit arena, "aaaaaaaa")
    expect add_item(edit arena, "b") fails :full
    arena.extend(a, at(4000), at(0))  // This goes by way of the spare one.
    arena.clear()
    expect arena.free_bytes() == 8
  }
}
