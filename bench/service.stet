// Times a busy service's temporary items: 2,000 allocations in each second of the caller's time,
// each with four reads, a free and half an extension of recent handles, most of which have gone. An
// argument sets the number of allocations. Two builds have to print the same checksums.
import expiring { Arena, Handle }
import random

const recent_count = 2_000_000
const allocations_per_second = 2000

fn item_size(edit rng: random.Rng) -> Int {
  match rng.below(100) {
    0..=59 => rng.between(16, 127)
    60..=97 => rng.between(128, 1023)
    else => rng.between(1024, 8192)
  }
}

fn lifetime(edit rng: random.Rng) -> Duration {
  match rng.below(10) {
    0..=2 => 30s
    3..=7 => 15m
    else => rng.between(60_000, 3_600_000) * 1ms
  }
}

fn main() {
  count = if Env.args() is [text] {
    text.to_int() else panic("expected a count")
  } else {
    10_000_000
  }

  var arena = Arena.new(segment_count: 16_384), rng = random.new(1), recent = List<Handle>()
  var now = MonotonicTime.distant_past(), read_sum = 0, freed = 0, extended = 0, forecast_sum = 0
  contents = rng.bytes(8192 + 256)
  for number in 0..count {
    now += 500us
    start = number % 256
    bytes = contents[start..start + item_size(edit rng)]
    handle = arena.allocate(bytes, now + lifetime(edit rng), now)
    if number < recent_count { recent.push(handle) } else { recent[number % recent_count] = handle }

    for _ in 0..4 {
      if arena.get(recent[rng.below(recent.size)], now) is some(found) {
        read_sum += found.size + found[0]
      }
    }

    if arena.free(recent[rng.below(recent.size)], now) { freed += 1 }

    if number % allocations_per_second == 0 {
      for release in arena.forecast() { forecast_sum += release.free_bytes }
    }

    if number % 2 == 1 {
      arena.extend(recent[rng.below(recent.size)], now + 15m, now) catch _ { continue }
      extended += 1
    }
  }

  Console.print("read {read_sum}, freed {freed}, extended {extended}, forecast {forecast_sum}")
  Console.print("{arena.free_bytes()} bytes free")
}
