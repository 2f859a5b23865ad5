// Gives the arena and the plain one the same calls, and compares every answer.
import expiring { Arena, Handle, SaveError }
import random
import ./helpers { at }
import ./plain { PlainArena }

type Pair { arena: Arena, plain: PlainArena, now: Int, handles: List<Handle> = [] }

fn Pair.new(segment_count: Int, segment_size: Int, now: Int) -> Pair {
  Pair {
    arena: Arena.new(segment_count, segment_size),
    plain: PlainArena.new(segment_count, segment_size),
    now,
  }
}

fn Pair.allocate(edit self, size: Int, lifetime: Int) {
  bytes = List.filled_by(size, i => u8.wrap(@handles.size * 37 + i + i / 256))
  _ = @plain.allocate(bytes, @now + lifetime, @now) catch error {
    expect @arena.allocate(bytes, at(@now + lifetime), at(@now)) fails actual and actual == error
    return
  }

  @handles.push(@arena.allocate(bytes, at(@now + lifetime), at(@now)))
}

fn Pair.free(edit self, item: Int) {
  expect @arena.free(@handles[item], at(@now)) == @plain.free(item, @now)
}

fn Pair.extend(edit self, item: Int, lifetime: Int) {
  @plain.extend(item, @now + lifetime, @now) catch error {
    expect @arena.extend(@handles[item], at(@now + lifetime), at(@now)) fails actual
      and actual == error

    return
  }

  @arena.extend(@handles[item], at(@now + lifetime), at(@now))
}

// Replaces or appends to an item, with or without a new deadline.
fn Pair.save(edit self, edit rng: random.Rng, item: Int, size: Int, lifetime: Int) {
  is_append = rng.below(2) == 0
  bytes = rng.bytes(if is_append { size / 3 } else { size })
  deadline: Int? = if rng.below(3) == 0 { @now + lifetime } else { none }
  var expected: SaveError? = none, actual: SaveError? = none
  if is_append {
    @plain.append(item, bytes, deadline, @now) catch error { expected = error }
  } else {
    @plain.replace(item, bytes, deadline, @now) catch error { expected = error }
  }

  @save_in_arena(is_append, @handles[item], bytes, deadline) catch error { actual = error }
  expect actual == expected
  @expect_same_item(item)
}

fn Pair.save_in_arena(edit self, is_append: Bool, handle: Handle, bytes: [u8], deadline: Int?) {
  match deadline {
    some(until) if is_append => @arena.append_until(handle, bytes, at(until), at(@now))
    some(until) => @arena.replace_until(handle, bytes, at(until), at(@now))
    none if is_append => @arena.append(handle, bytes, at(@now))
    none => @arena.replace(handle, bytes, at(@now))
  }
}

fn Pair.clear(edit self) {
  @arena.clear()
  @plain.clear()
}

fn Pair.expect_same_item(self, item: Int) {
  expect @arena.get(@handles[item], at(@now))?.list() == @plain.get(item, @now)
}

fn Pair.expect_same_items(self) {
  for item in 0..@handles.size { @expect_same_item(item) }
}

fn Pair.expect_same_forecast(self) {
  expect @arena.free_bytes() == @plain.free_bytes()
  expect @arena.forecast().map(release => (release.at, release.bytes))
    == @plain.forecast().map(release => (at(release.0), release.1))
}

fn Pair.pick(self, edit rng: random.Rng, recent: Int) -> Int {
  @handles.size - 1 - rng.below(min(recent, @handles.size))
}

// Each run has its own sizes, lifetimes and pace.
test "generated runs get the plain arena's answers" (seed: u32) {
  var rng = random.new(seed)
  segment_size = [1, 7, 32, 100, 1000][rng.below(5)]
  largest = 1 + segment_size / [1, 3, 10][rng.below(3)]
  unit = 1 << [0, 0, 20, 45][rng.below(4)]
  spread = [10, 100, 500][rng.below(3)]
  var pair = Pair.new([1, 4, 50][rng.below(3)], segment_size, rng.below(1 << rng.below(60)))
  pair.allocate(1, unit)
  saves_per_step = rng.below(3)
  for _ in 0..400 {
    lifetime = (500 - rng.below(spread)) * unit
    match rng.below(20) {
      0..=9 => pair.allocate(rng.below(largest + 1), lifetime)
      10..=15 => pair.free(pair.pick(edit rng, 60))
      16..=18 => pair.extend(pair.pick(edit rng, 60), lifetime + rng.below(60) * unit)
      else => pair.now += rng.below(spread) * unit
    }

    for _ in 0..saves_per_step {
      item = pair.pick(edit rng, 60)
      size = rng.below(largest + 1)
      pair.save(edit rng, item, size, lifetime + 30 * unit)
    }

    pair.expect_same_item(pair.pick(edit rng, 60))
    pair.expect_same_forecast()
  }

  pair.expect_same_items()
}

// Lifetimes of every scale crowd the timer wheel. The clock also steps back, as it does for a
// caller that read it before waiting for a lock, and may reach the end of time.
test "mixed lifetimes and an unsteady clock get the plain arena's answers" (seed: u32) {
  last = 1 << 60
  var rng = random.new(seed)
  segment_size = [1, 2, 9, 64][rng.below(4)]
  scales = [6, 12, 61][rng.below(3)]
  start = [0, rng.below(last), last - (1 << (scales - 1))][rng.below(3)]
  var pair = Pair.new([1, 3, 20, 300][rng.below(4)], segment_size, start)
  pair.allocate(1, 1)
  saves_per_step = rng.below(3)
  for _ in 0..300 {
    span = rng.between(0, 1 << rng.below(scales))
    lifetime = min(span, last - pair.now)
    for _ in 0..saves_per_step {
      item = pair.pick(edit rng, 30)
      size = rng.below(segment_size + 2)
      pair.save(edit rng, item, size, lifetime)
    }

    match rng.below(20) {
      0..=9 => pair.allocate(rng.below(segment_size + 2), lifetime)
      10..=12 => pair.free(pair.pick(edit rng, 30))
      13..=16 => pair.extend(pair.pick(edit rng, 30), lifetime)
      17 => pair.now = max(pair.now - span / 8, 0)
      else => pair.now += lifetime >> rng.below(scales)
    }

    pair.expect_same_item(pair.pick(edit rng, 30))
    pair.expect_same_forecast()
  }

  pair.expect_same_items()
}

// Long and short rounds are mixed, so that some slots sleep through several clears.
test "runs between clears get the plain arena's answers" (seed: u32) {
  var rng = random.new(seed)
  segment_size = [1, 9, 64][rng.below(3)]
  unit = 1 << [0, 0, 45][rng.below(3)]
  spread = [10, 100, 500][rng.below(3)]
  var pair = Pair.new([1, 4, 50][rng.below(3)], segment_size, rng.below(1 << rng.below(60)))
  pair.allocate(1, unit)
  for _ in 0..5 {
    for _ in 0..[0, 3, 40, 250][rng.below(4)] {
      item = pair.pick(edit rng, 60)
      size = rng.below(2 + segment_size / 3)
      lifetime = (500 - rng.below(spread)) * unit
      match rng.below(20) {
        0..=9 => pair.allocate(size, lifetime)
        10..=13 => pair.free(item)
        14..=15 => pair.extend(item, lifetime + 30 * unit)
        16..=18 => pair.save(edit rng, item, size, lifetime + 30 * unit)
        else => pair.now += rng.below(spread) * unit
      }

      pair.expect_same_forecast()
    }

    pair.expect_same_items()
    pair.clear()
    pair.expect_same_items()
    pair.expect_same_forecast()

    // Only a clock that steps back can show that the arena has kept its time.
    pair.now = max(pair.now - rng.below(spread) * unit, 0)
  }
}

// Each call goes to one of several arenas, which keep being replaced by copies of each other.
test "copies get the plain arena's answers, and changing one changes no other" (seed: u32) {
  var rng = random.new(seed)
  segment_size = [1, 9, 64, 5000][rng.below(4)]
  unit = 1 << [0, 38, 45][rng.below(3)]
  var pairs = List.filled(3, Pair.new([1, 4, 50][rng.below(3)], segment_size, 0))
  for edit pair in pairs { pair.allocate(1, unit) }
  for _ in 0..150 {
    if rng.below(15) == 0 { pairs[0] = copy pairs[1] }
    pairs.rotate_left(1)
    edit pair = pairs[0]
    item = pair.pick(edit rng, 30)
    size = rng.below(2 + segment_size / 8)
    lifetime = rng.between(400, 600) * unit
    match rng.below(40) {
      0..=19 => pair.allocate(size, lifetime)
      20..=25 => pair.free(item)
      26..=29 => pair.extend(item, lifetime)
      30..=35 => pair.save(edit rng, item, size, lifetime)
      36..=38 => pair.now += rng.below(300) * unit
      else => pair.clear()
    }

    pair.expect_same_forecast()
  }

  for pair in pairs { pair.expect_same_items() }
}

// This is bench/service.stet's load, with a thousandth of the items in smaller segments.
test "a busy service gets the plain arena's answers" {
  set_time_limit(120s)
  second = 1_000_000
  var rng = random.new(1), pair = Pair.new(each(70, 400), 4096, 0)
  for number in 0..6000 {
    pair.now += second / 2
    size = match rng.below(100) {
      0..=59 => rng.between(16, 127)
      60..=97 => rng.between(128, 1023)
      else => rng.between(1024, 4096)
    }

    seconds = match rng.below(10) {
      0..=2 => 30
      3..=7 => 900
      else => rng.between(60, 3600)
    }

    pair.allocate(size, seconds * second)
    pair.expect_same_item(pair.pick(edit rng, 2000))
    pair.free(pair.pick(edit rng, 2000))
    if number % 2 == 1 { pair.extend(pair.pick(edit rng, 2000), 900 * second) }
    if number % 20 == 0 { pair.expect_same_forecast() }
  }

  pair.expect_same_items()
}
