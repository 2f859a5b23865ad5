// Checks that large arenas with little in them take little memory, even when they're copied.
import expiring { Arena }
import ./support/checks { check_item, peak_memory }

const now = MonotonicTime.distant_past()

fn make_shards() {
  var shards = List.filled(16, Arena.new(4096))
  handles = List.filled_by(16, i => shards[i].allocate([u8(i); 100], now + 10m, now))
  for i, shard in shards {
    check_item(shard, handles[i], [u8(i); 100], now)
    if shard.free_bytes() != 268_369_920 { panic("the wrong amount is free") }
  }
}

fn copy_one_item(segment_count: Int, segment_size: Int) {
  var original = Arena.new(segment_count, segment_size)
  a = original.allocate("abc", now + 10m, now)
  var duplicate = copy original
  duplicate.replace(a, "xyz", now)
  check_item(original, a, "abc", now)
  original.clear()
  check_item(duplicate, a, "xyz", now)
}

fn spread_over_large_segments() {
  var arena = Arena.new(32, 64 << 20)
  handles = List.filled_by(32, band => arena.allocate("{band}", now + (1 << band) * 1s, now))
  for band, handle in handles { check_item(arena, handle, "{band}", now) }
}

fn main() -> u8 {
  make_shards()
  copy_one_item(32_768, 65_536)
  copy_one_item(512, 4 << 20)
  copies_peak = peak_memory()

  // A development build gives each of the 32 segments a huge page of 2 MiB.
  spread_over_large_segments()
  Console.print("the peak was {copies_peak} bytes with copies, and then {peak_memory()}")
  if copies_peak < 32_000_000 and peak_memory() < 100_000_000 { 0 } else { 1 }
}
