// A Pair gives the arena and the plain one the same calls, and compares every answer that a caller
// gets. It can't look inside the arena, as expiring.tests's Trial does, but it's cheap enough for
// large segments, times of every scale, a clock that steps back, and copies.
import expiring { Arena, Handle, SaveError }
import random
import ./helpers { at }
import ./loads { Load, Step, Weights, busy_load, end_of_time, picked }
import ./plain { PlainArena }

type Pair { arena: Arena, plain: PlainArena, now: Int, handles: List<Handle> = [] }

fn Pair.new(segment_count: Int, segment_size: Int, now: Int) -> Pair {
  Pair {
    arena: Arena.new(segment_count, segment_size),
    plain: PlainArena.new(segment_count, segment_size),
    now,
  }
}

fn Pair.take_turns(edit self, edit rng: random.Rng, load: Load, count: Int) {
  for _ in 0..count {
    for step in load.turn(edit rng, @now) { @run(edit rng, step) }
    @expect_same_item(@item(rng.below(load.recent)))
    @expect_same_forecast()
  }
}

fn Pair.run(edit self, edit rng: random.Rng, step: Step) {
  match step {
    :allocate(size, lifetime) => @allocate(size, lifetime)
    :free(pick) => @free(@item(pick))
    :extend(pick, lifetime) => @extend(@item(pick), lifetime)
    :save(is_append, pick, size, lifetime) => {
      bytes = rng.bytes(if is_append { size / 3 } else { size })
      @save(is_append, @item(pick), bytes, lifetime.map(micros => @now + micros))
    }
    :wait(micros) => @now += micros
    :clear => @clear()
  }
}

fn Pair.item(self, pick: Int) -> Int {
  picked(pick, @handles.size) else panic("each test starts with an item")
}

fn Pair.allocate(edit self, size: Int, lifetime: Int) {
  bytes = List.filled_by(size, i => u8.wrap(@handles.size * 37 + i + i / 256))
  _ = @plain.allocate(bytes, @now + lifetime, @now) catch error {
    expect @arena.allocate(bytes, at(@now + lifetime), at(@now)) fails actual and actual == error
    return
  }

  @handles.push(@arena.allocate(bytes, at(@now + lifetime), at(@now)))
}

fn Pair.free(edit self, item: Int) {
  expect @arena.free(@handles[item], at(@now)) == @plain.free(item, @now)
}

fn Pair.extend(edit self, item: Int, lifetime: Int) {
  @plain.extend(item, @now + lifetime, @now) catch error {
    expect @arena.extend(@handles[item], at(@now + lifetime), at(@now)) fails actual
      and actual == error

    return
  }

  @arena.extend(@handles[item], at(@now + lifetime), at(@now))
}

fn Pair.save(edit self, is_append: Bool, item: Int, bytes: [u8], deadline: Int?) {
  var expected: SaveError? = none, actual: SaveError? = none
  if is_append {
    @plain.append(item, bytes, deadline, @now) catch error { expected = error }
  } else {
    @plain.replace(item, bytes, deadline, @now) catch error { expected = error }
  }

  @save_in_arena(is_append, @handles[item], bytes, deadline) catch error { actual = error }
  expect actual == expected
  @expect_same_item(item)
}

fn Pair.save_in_arena(edit self, is_append: Bool, handle: Handle, bytes: [u8], deadline: Int?) {
  match deadline {
    some(until) if is_append => @arena.append_until(handle, bytes, at(until), at(@now))
    some(until) => @arena.replace_until(handle, bytes, at(until), at(@now))
    none if is_append => @arena.append(handle, bytes, at(@now))
    none => @arena.replace(handle, bytes, at(@now))
  }
}

fn Pair.clear(edit self) {
  @arena.clear()
  @plain.clear()
}

fn Pair.expect_same_item(self, item: Int) {
  expect @arena.get(@handles[item], at(@now))?.list() == @plain.get(item, @now)
}

fn Pair.expect_same_items(self) {
  for item in 0..@handles.size { @expect_same_item(item) }
}

fn Pair.expect_same_forecast(self) {
  expect @arena.free_bytes() == @plain.free_bytes()
  expect @arena.forecast().map(release => (release.at, release.bytes))
    == @plain.forecast().map(release => (at(release.0), release.1))
}

// Each run has its own sizes, lifetimes and pace.
test "generated runs get the plain arena's answers" (seed: u32) {
  var rng = random.new(seed)
  segment_size = [1, 7, 32, 100, 1000][rng.below(5)]
  largest = 1 + segment_size / [1, 3, 10][rng.below(3)]
  unit = 1 << [0, 0, 20, 45][rng.below(4)]
  spread = [10, 100, 500][rng.below(3)]
  var pair = Pair.new([1, 4, 50][rng.below(3)], segment_size, rng.below(1 << rng.below(60)))
  pair.allocate(1, unit)
  busy = busy_load(spread, recent: 60, sizes: :between(0, largest))
  pair.take_turns(edit rng, Load { ..busy, saves_per_turn: rng.below(3), unit }, 400)
  pair.expect_same_items()
}

// Lifetimes of every scale crowd the timer wheel. The clock also steps back, as it does for a
// caller that read it before waiting for a lock, and may reach the end of time.
test "mixed lifetimes and an unsteady clock get the plain arena's answers" (seed: u32) {
  var rng = random.new(seed)
  segment_size = [1, 2, 9, 64][rng.below(4)]
  scales = [6, 12, 61][rng.below(3)]
  start = [0, rng.below(end_of_time), end_of_time - (1 << (scales - 1))][rng.below(3)]
  var pair = Pair.new([1, 3, 20, 300][rng.below(4)], segment_size, start)
  pair.allocate(1, 1)
  load = Load {
    weights: Weights { allocate: 10, free: 3, extend: 4, wait: 2, step_back: 1 },
    saves_per_turn: rng.below(3),
    recent: 30,
    sizes: :between(0, segment_size + 1),
    lifetimes: :any_scale(scales),
    waits: :part_of_lifetime(scales),
  }

  pair.take_turns(edit rng, load, 300)
  pair.expect_same_items()
}

// Long and short rounds are mixed, so that some slots sleep through several clears.
test "runs between clears get the plain arena's answers" (seed: u32) {
  var rng = random.new(seed)
  segment_size = [1, 9, 64][rng.below(3)]
  unit = 1 << [0, 0, 45][rng.below(3)]
  spread = [10, 100, 500][rng.below(3)]
  var pair = Pair.new([1, 4, 50][rng.below(3)], segment_size, rng.below(1 << rng.below(60)))
  pair.allocate(1, unit)
  load = Load {
    ..busy_load(spread, recent: 60, sizes: :between(0, 1 + segment_size / 3)),
    weights: Weights { allocate: 10, free: 4, extend: 2, save: 3, wait: 1 },
    unit,
    extension_extra: :exactly(30),
  }

  for _ in 0..5 {
    pair.take_turns(edit rng, load, [0, 3, 40, 250][rng.below(4)])
    pair.expect_same_items()
    pair.clear()
    pair.expect_same_items()
    pair.expect_same_forecast()

    // Only a clock that steps back can show that the arena has kept its time.
    pair.now = max(pair.now - rng.below(spread) * unit, 0)
  }
}

// Each call goes to one of several arenas, which keep being replaced by copies of each other.
test "copies get the plain arena's answers, and changing one changes no other" (seed: u32) {
  var rng = random.new(seed)
  segment_size = [1, 9, 64, 5000][rng.below(4)]
  unit = 1 << [0, 38, 45][rng.below(3)]
  var pairs = List.filled(3, Pair.new([1, 4, 50][rng.below(3)], segment_size, 0))
  for edit pair in pairs { pair.allocate(1, unit) }
  load = Load {
    weights: Weights { allocate: 20, free: 6, extend: 4, save: 6, wait: 3, clear: 1 },
    recent: 30,
    sizes: :between(0, 1 + segment_size / 8),
    unit,
    lifetimes: :between(400, 600),
    waits: :below(300),
  }

  for _ in 0..150 {
    if rng.below(15) == 0 { pairs[0] = copy pairs[1] }
    pairs.rotate_left(1)
    pairs[0].take_turns(edit rng, load, 1)
  }

  for pair in pairs { pair.expect_same_items() }
}

// This is bench/service.stet's load, with a thousandth of the items in smaller segments.
test "a busy service gets the plain arena's answers" {
  set_time_limit(120s)
  second = 1_000_000
  var rng = random.new(1), pair = Pair.new(each(70, 400), 4096, 0)
  for number in 0..6000 {
    pair.now += second / 2
    size = match rng.below(100) {
      0..=59 => rng.between(16, 127)
      60..=97 => rng.between(128, 1023)
      else => rng.between(1024, 4096)
    }

    seconds = match rng.below(10) {
      0..=2 => 30
      3..=7 => 900
      else => rng.between(60, 3600)
    }

    pair.allocate(size, seconds * second)
    pair.expect_same_item(pair.item(rng.below(2000)))
    pair.free(pair.item(rng.below(2000)))
    if number % 2 == 1 { pair.extend(pair.item(rng.below(2000)), 900 * second) }
    if number % 20 == 0 { pair.expect_same_forecast() }
  }

  pair.expect_same_items()
}
