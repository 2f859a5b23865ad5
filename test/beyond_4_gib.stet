// Checks items that lie beyond an arena's first 4 GiB, as they're stored, compacted, merged,
// extended and saved across that line in both directions. Few of the pages are ever touched.
import expiring { Arena, Handle }
import ./support/checks { check_item }

const segment_size = 64 << 20
const low_segments = 64  // These make up the first 4 GiB.
const segment_count = low_segments + 3
const now = MonotonicTime.distant_past()

data Item { handle: Handle, bytes: List<u8> }

type Trial { arena: Arena, items: List<Item> = [] }

// Each number's deadline is a quarter later than the last one's, so it has a band of its own.
fn deadline_in(band: Int) -> MonotonicTime {
  var lifetime = 1s
  for _ in 0..band { lifetime += lifetime / 4 }
  now + lifetime
}

fn Trial.store(edit self, bytes: [u8], band: Int) -> ignorable Handle {
  handle = @arena.allocate(bytes, deadline_in(band), now)
  @items.push(Item { handle, bytes })
  handle
}

fn Trial.store_padding(edit self, size: Int, band: Int) -> Handle {
  @store(List.filled(size, u8(band)), band)
}

fn Trial.free(edit self, handle: Handle) {
  @arena.free(handle, now)
  @items.retain(item => item.handle != handle)
}

fn Trial.append(edit self, handle: Handle, bytes: [u8], band: Int) {
  @arena.append_until(handle, bytes, deadline_in(band), now)
  for edit item in @items {
    if item.handle == handle { item.bytes.extend(bytes) }
  }
}

fn Trial.check(self, step: Str, free_segments: Int) {
  Console.print(step)
  if @arena.free_bytes() != free_segments * segment_size { panic("the wrong amount is free") }
  for item in @items { check_item(@arena, item.handle, item.bytes, now) }
}

fn main() {
  var trial = Trial { arena: Arena.new(segment_count, segment_size) }

  // An address that lost its high bits would land on one of these.
  low = List.filled_by(low_segments, band => trial.store("low {band}", band))
  high_band = low_segments
  hole = trial.store_padding(segment_size - 5, high_band)
  trial.store("first", high_band)
  trial.check("store beyond the line", free_segments: 2)

  trial.free(hole)
  second = trial.store("second", high_band)
  trial.check("compact beyond the line", free_segments: 2)

  low_padding = trial.store_padding(segment_size - "low 1".size, band: 1)
  trial.store("overflow", band: 1)
  trial.check("give a low band a high segment", free_segments: 1)
  trial.free(low_padding)
  trial.check("merge upward", free_segments: 2)

  trial.arena.extend(second, deadline_in(high_band + 1), now)
  trial.check("extend downward, into the segment that the merge emptied", free_segments: 1)

  trial.arena.extend(low[0], deadline_in(high_band), now)
  trial.check("extend upward", free_segments: 2)

  high_padding = trial.store_padding(segment_size - "firstsecondlow 0".size, high_band)
  trial.store("third", high_band)
  trial.check("give the high band a low segment", free_segments: 1)
  trial.free(high_padding)
  trial.check("merge downward", free_segments: 2)

  trial.append(low[2], " and more", high_band + 2)
  trial.check("save upward", free_segments: 2)

  trial.append(low[2], List.filled(segment_size - "low 2 and more".size - 1, u8(7)), high_band + 2)
  trial.check("save in place beyond the line", free_segments: 2)

  trial.append(low[2], "!", high_band + 3)
  trial.check("save a whole segment downward", free_segments: 2)

  trial.arena.expire(deadline_in(high_band + 4))
  if trial.items.any(item => trial.arena.has(item.handle, now)) { panic("an item didn't expire") }
  trial.items.clear()
  trial.check("expire", free_segments: segment_count)
}
