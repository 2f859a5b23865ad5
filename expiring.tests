// Runs an arena beside a plain list of items, and checks the rules after every step. The tests of
// single calls are in tests/.
import random
import ./tests/helpers { at }
import ./tests/plain { PlainArena }

// A lifetime is in microseconds from now, and a pick counts back from the newest item.
type Step =
  | allocate(size: u8, lifetime: u16)
  | free(pick: u8)
  | extend(pick: u8, lifetime: u16)
  | save(kind: SaveKind, pick: u8, size: u8, lifetime: u16?)
  | wait(u16)
  | clear

// An item's space has to be back by `due`, which is an eighth of its lifetime after its deadline.
type Item { handle: Handle, bytes: List<u8>, deadline: Int, due: Int, is_freed: Bool = false }

fn Item.is_readable(self, now: Int) -> Bool { not @is_freed and now < @deadline }

type Trial {
  arena: Arena,
  plain: PlainArena,  // It knows which expired items still count toward a segment's fullness.
  segment_count: Int,
  segment_size: Int,
  now: Int,
  items: List<Item> = [],
}

fn Trial.new(segment_count: SegmentCount, segment_size: SegmentSize, now: Int) -> Trial {
  arena = Arena.new(segment_count, segment_size)
  plain = PlainArena.new(segment_count, segment_size)
  Trial { arena, plain, segment_count, segment_size, now }
}

fn Trial.run(edit self, step: Step) {
  match step {
    :allocate(size, lifetime) => @allocate(Int(size) % (@segment_size + 2), lifetime)
    :free(pick) => if @picked(pick) is some(index) { @free(index) }
    :extend(pick, lifetime) => if @picked(pick) is some(index) { @extend(index, lifetime) }
    :save(kind, pick, size, lifetime) => if @picked(pick) is some(index) {
      @save(kind, index, Int(size) % (@segment_size + 2), lifetime.map(micros => @now + micros))
    }
    :wait(micros) => {
      @now += micros
      @expect_same_items()  // Reads are right even before the arena has caught up.
      @arena.expire(at(@now))
      @plain.expire(@now)
    }
    :clear => @clear()
  }

  @expect_same_items()
  @expect_sound_segments()
  @expect_exact_counts()
  @expect_true_forecast()
}

fn Trial.picked(self, pick: u8) -> Int? {
  if @items.is_empty() { none } else { @items.size - 1 - Int(pick) % @items.size }
}

fn Trial.allocate(edit self, size: Int, lifetime: Int) {
  bytes = List.filled_by(size, i => u8.wrap(@items.size * 37 + i))
  deadline = @now + lifetime
  handle = @arena.allocate(bytes, at(deadline), at(@now)) catch error {
    expect match error {
      :deadline_passed => lifetime == 0
      :too_large => size > @segment_size
      :full => @arena.free_bytes() == 0
      :out_of_handles => false
    }

    return
  }

  expect lifetime > 0 and not @items.any(item => item.handle == handle)
  expect @plain.allocate(bytes, deadline, @now) == @items.size
  @items.push(Item { handle, bytes, deadline, due: deadline + lifetime / 8 })
}

fn Trial.free(edit self, index: Int) {
  edit item = @items[index]
  expect @arena.free(item.handle, at(@now)) == item.is_readable(@now)
  expect @plain.free(index, @now) == item.is_readable(@now)
  item.is_freed = true
}

fn Trial.extend(edit self, index: Int, lifetime: Int) {
  edit item = @items[index]
  deadline = @now + lifetime
  @arena.extend(item.handle, at(deadline), at(@now)) catch error {
    expect match error {
      :gone => not item.is_readable(@now)
      :earlier_deadline => item.is_readable(@now) and deadline < item.deadline
      :full => item.is_readable(@now) and deadline > item.deadline and @arena.free_bytes() == 0
    }

    return
  }

  expect item.is_readable(@now) and deadline >= item.deadline
  @plain.extend(index, deadline, @now)
  item.deadline = deadline
  item.due = max(item.due, deadline + lifetime / 8)
}

fn Trial.save(edit self, kind: SaveKind, index: Int, size: Int, new_deadline: Int?) {
  item = copy @items[index]
  before = copy @arena
  bytes = List.filled_by(size, i => u8.wrap(item.bytes.sum(byte => Int(byte)) + 101 + i))
  saved = if kind is :append { item.bytes + bytes } else { bytes }
  deadline = new_deadline else item.deadline
  var refusal: SaveError? = none
  @arena.save(kind, item.handle, bytes, new_deadline.map(at), at(@now)) catch error {
    refusal = error
  }

  if not item.is_readable(@now) {
    expect refusal == :gone
  } else if deadline < item.deadline {
    expect refusal == :earlier_deadline
  } else if saved.size > @segment_size {
    expect refusal == :too_large
  } else if not has_room_to_save(before, item.handle, saved.size, deadline) {
    expect refusal == :full
  } else {
    expect refusal is none
    expect segment_of(@arena, item.handle).band_end
      == band_after_save(before, item.handle, deadline)
    @plain.replace(index, saved, new_deadline, @now)
    due = max(item.due, deadline + (deadline - @now) / 8)
    @items[index] = Item { handle: item.handle, bytes: saved, deadline, due }
  }
}

fn Trial.clear(edit self) {
  @arena.clear()
  @plain.clear()
  for edit item in @items { item.is_freed = true }
}

fn segment_of(arena: Arena, handle: Handle) -> read segment.Segment {
  arena.pool.segment(arena.pool.segment_of(arena.slots.block(handle.slot)))
}

fn band_after_save(arena: Arena, handle: Handle, deadline: Int) -> Tick {
  end = segment_of(arena, handle).band_end
  if deadline <= end { end } else { band_end(deadline, arena.now) }
}

// The four cases in which a save has to find room.
fn has_room_to_save(take arena: Arena, handle: Handle, size: Int, deadline: Int) -> Bool {
  neighbors = segment_of(arena, handle).live - max(arena.slots.block(handle.slot).size, 1)
  stays_in_band = deadline <= segment_of(arena, handle).band_end
  end = band_after_save(arena, handle, deadline)
  arena.free_bytes() > 0
    or (stays_in_band and neighbors + max(size, 1) <= arena.pool.segment_size)
    or neighbors == 0
    or arena.make_room(end, max(size, 1)) is not none
}

fn Trial.expect_same_items(self) {
  for item in @items {
    if not item.is_readable(@now) {
      expect @arena.get(item.handle, at(@now)) is none
      continue
    }

    expect @arena.get(item.handle, at(@now)) is some(bytes) and bytes == item.bytes
    expect @arena.deadline(item.handle, at(@now)) == at(item.deadline)

    // Its segment hasn't been reclaimed, and is due neither too early nor too late.
    block = @arena.slots.block(item.handle.slot)
    segment = @arena.pool.segment(@arena.pool.segment_of(block))
    expect segment.live > 0 and segment.arrivals.has(item.handle.slot)
    expect item.deadline <= segment.band_end <= item.due
  }
}

fn Trial.expect_sound_segments(self) {
  readable_items = @items.filter(item => item.is_readable(@now))
  blocks = readable_items.map(item => @arena.slots.block(item.handle.slot))
  expired_items = @items.filter(item => item.deadline <= @now < item.due)
  var in_use = 0
  for index, segment in @arena.pool.segments {
    if segment.live == 0 { continue }
    in_use += 1
    id = SegmentId(u32(index))
    expect @now < segment.band_end and @arena.schedule.segments(segment.band_end).has(id)

    var next_offset = 0, readable = 0
    own_blocks = blocks.filter(each => each.address / @segment_size == index)
    for block in own_blocks.sorted_by(each => each.address) {
      offset = block.address % @segment_size
      expect next_offset <= offset
      next_offset = offset + max(block.size, 1)
      readable += max(block.size, 1)
    }

    // An item that has expired may count as live until its band ends.
    lingering = expired_items.filter(item => segment.band_end <= item.due)
    expect readable <= segment.live <= readable + lingering.sum(item => max(item.bytes.size, 1))
    expect next_offset <= segment.used <= @segment_size
    expect segment.arrivals.size <= segment.used
    expect 2 * segment.live >= @segment_size or @arena.schedule.open_segment(segment.band_end) == id
  }

  expect in_use <= @segment_count
  expect @arena.free_bytes() == (@segment_count - in_use) * @segment_size
}

fn Trial.expect_exact_counts(self) {
  ends = @arena.schedule.upcoming_ends()
  expect ends == @plain.forecast().map(release => Tick(release.0))
  for end in ends {
    counts = @arena.schedule.segments(end).map(id => Int(@arena.pool.segment(id).live))
    expect counts == @plain.live_counts(end)
  }
}

// Lets a copy of the arena run down, and compares what happens with what was forecast.
fn Trial.expect_true_forecast(self) {
  var future = copy @arena, free_bytes = @arena.free_bytes()
  for release in @arena.forecast() {
    future.expire(release.at - 1us)
    expect future.free_bytes() == free_bytes

    free_bytes += release.bytes
    future.expire(release.at)
    expect release.bytes > 0
      and future.free_bytes() == free_bytes
      and release.free_bytes == free_bytes
  }

  expect free_bytes == @segment_count * @segment_size
}

test "an arena agrees with a plain list" (start: u32, steps: List<Step>) {
  var trial = Trial.new(4, 8, start)
  skips_clears = each(false, true)  // They're frequent enough to keep the arena nearly empty.
  for step in steps {
    if not (skips_clears and step is :clear) { trial.run(step) }
  }
}

// Generated steps seldom put many items in one band, so these have lifetimes that are close.
fn busy_step(edit rng: random.Rng, spread: Int) -> Step {
  size = u8(if rng.below(8) == 0 { rng.below(34) } else { rng.below(9) })
  lifetime = u16(500 - rng.below(spread))
  match rng.below(20) {
    0..=9 => :allocate(size, lifetime)
    10..=15 => :free(u8(rng.below(40)))
    16..=18 => :extend(u8(rng.below(40)), lifetime + u16(rng.below(60)))
    else => :wait(u16(rng.below(spread)))
  }
}

test "an arena agrees with a plain list through long, busy runs" {
  set_time_limit(120s)
  var rng = random.new(each(1..=3)), trial = Trial.new(each(1, 6, 40), 32, 0)
  spread = each(10, 100, 500)
  for _ in 0..1000 { trial.run(busy_step(edit rng, spread)) }
}

fn busy_save(edit rng: random.Rng) -> Step {
  size = u8(if rng.below(8) == 0 { rng.below(34) } else { rng.below(9) })
  lifetime: u16? = if rng.below(4) == 0 { u16(450 + rng.below(110)) } else { none }
  :save(SaveKind.all[rng.below(2)], u8(rng.below(20)), size, lifetime)
}

test "an arena agrees with a plain list through long, busy runs with saves" {
  set_time_limit(120s)
  var rng = random.new(each(1..=2)), trial = Trial.new(each(1, 3, 6, 40), 32, 0)
  spread = each(10, 100, 500)
  for _ in 0..500 {
    trial.run(busy_step(edit rng, spread))
    trial.run(busy_save(edit rng))
  }
}

// This is for tests/out_of_handles.tests, which can't reach the arena's fields.
pub fn arena_with_two_handles() -> Arena {
  Arena { pool: Pool.new(4, 8), slots: Slots.new(limit: 2), schedule: Schedule.new() }
}
