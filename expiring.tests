// A Trial runs a small arena beside a list of items, and looks inside it after every step. It
// checks what no answer shows: that items don't overlap, when each one's segment is due, each
// segment's exact count, and that only a band's open segment is sparse. It also reads every item,
// and lets a copy run down to see the forecast come true. tests/same_answers.tests's Pair only
// compares answers, so it can afford larger loads. The tests of single calls are in tests/ too.
import random
import ./tests/helpers { at }
import ./tests/loads { Load, Step, Weights, busy_load, picked }
import ./tests/plain { PlainArena }

// An item's space has to be back by `due`, which is an eighth of its lifetime after its deadline.
type Item { handle: Handle, bytes: List<u8>, deadline: Int, due: Int, is_freed: Bool = false }

fn Item.is_readable(self, now: Int) -> Bool { not @is_freed and now < @deadline }

type Trial {
  arena: Arena,
  plain: PlainArena,  // It knows which expired items still count toward a segment's fullness.
  segment_count: Int,
  segment_size: Int,
  now: Int,
  items: List<Item> = [],
}

fn Trial.new(segment_count: SegmentCount, segment_size: SegmentSize, now: Int) -> Trial {
  arena = Arena.new(segment_count, segment_size)
  plain = PlainArena.new(segment_count, segment_size)
  Trial { arena, plain, segment_count, segment_size, now }
}

fn Trial.run(edit self, step: Step) {
  match step {
    :allocate(size, lifetime) => @allocate(size, lifetime)
    :free(pick) => if picked(pick, @items.size) is some(index) { @free(index) }
    :extend(pick, lifetime) => if picked(pick, @items.size) is some(index) {
      @extend(index, lifetime)
    }
    :save(is_append, pick, size, lifetime) => if picked(pick, @items.size) is some(index) {
      kind: SaveKind = if is_append { :append } else { :replace }
      @save(kind, index, size, lifetime.map(micros => @now + micros))
    }
    :wait(micros) => {
      @now += micros
      @expect_same_items()  // Reads are right even before the arena has caught up.
      @arena.expire(at(@now))
      @plain.expire(@now)
    }
    :clear => @clear()
  }

  @expect_same_items()
  @expect_sound_segments()
  @expect_exact_counts()
  @expect_true_forecast()
}

fn Trial.take_turn(edit self, edit rng: random.Rng, load: Load) {
  for step in load.turn(edit rng, @now) { @run(step) }
}

fn Trial.allocate(edit self, size: Int, lifetime: Int) {
  bytes = List.filled_by(size, i => u8.wrap(@items.size * 37 + i))
  deadline = @now + lifetime
  handle = @arena.allocate(bytes, at(deadline), at(@now)) catch error {
    expect match error {
      :deadline_passed => lifetime == 0
      :too_large => size > @segment_size
      :full => @arena.free_bytes() == 0
      :out_of_handles => false
    }

    return
  }

  expect lifetime > 0 and not @items.any(item => item.handle == handle)
  expect @plain.allocate(bytes, deadline, @now) == @items.size
  @items.push(Item { handle, bytes, deadline, due: deadline + lifetime / 8 })
}

fn Trial.free(edit self, index: Int) {
  edit item = @items[index]
  expect @arena.free(item.handle, at(@now)) == item.is_readable(@now)
  expect @plain.free(index, @now) == item.is_readable(@now)
  item.is_freed = true
}

fn Trial.extend(edit self, index: Int, lifetime: Int) {
  edit item = @items[index]
  deadline = @now + lifetime
  @arena.extend(item.handle, at(deadline), at(@now)) catch error {
    expect match error {
      :gone => not item.is_readable(@now)
      :earlier_deadline => item.is_readable(@now) and deadline < item.deadline
      :full => item.is_readable(@now) and deadline > item.deadline and @arena.free_bytes() == 0
    }

    return
  }

  expect item.is_readable(@now) and deadline >= item.deadline
  @plain.extend(index, deadline, @now)
  item.deadline = deadline
  item.due = max(item.due, deadline + lifetime / 8)
}

fn Trial.save(edit self, kind: SaveKind, index: Int, size: Int, new_deadline: Int?) {
  item = copy @items[index]
  before = copy @arena
  bytes = List.filled_by(size, i => u8.wrap(item.bytes.sum(byte => Int(byte)) + 101 + i))
  saved = if kind is :append { item.bytes + bytes } else { bytes }
  deadline = new_deadline else item.deadline
  var refusal: SaveError? = none
  @arena.save(kind, item.handle, bytes, new_deadline.map(at), at(@now)) catch error {
    refusal = error
  }

  if not item.is_readable(@now) {
    expect refusal == :gone
  } else if deadline < item.deadline {
    expect refusal == :earlier_deadline
  } else if saved.size > @segment_size {
    expect refusal == :too_large
  } else if not has_room_to_save(before, item.handle, saved.size, deadline) {
    expect refusal == :full
  } else {
    expect refusal is none
    expect segment_of(@arena, item.handle).band_end
      == band_after_save(before, item.handle, deadline)
    @plain.replace(index, saved, new_deadline, @now)
    due = max(item.due, deadline + (deadline - @now) / 8)
    @items[index] = Item { handle: item.handle, bytes: saved, deadline, due }
  }
}

fn Trial.clear(edit self) {
  @arena.clear()
  @plain.clear()
  for edit item in @items { item.is_freed = true }
}

fn segment_of(arena: Arena, handle: Handle) -> read segment.Segment {
  arena.pool.segment(arena.pool.segment_of(arena.slots.block(handle.slot)))
}

fn band_after_save(arena: Arena, handle: Handle, deadline: Int) -> Tick {
  end = segment_of(arena, handle).band_end
  if deadline <= end { end } else { band_end(deadline, arena.now) }
}

// The four cases in which a save has to find room.
fn has_room_to_save(take arena: Arena, handle: Handle, size: Int, deadline: Int) -> Bool {
  neighbors = segment_of(arena, handle).live - max(arena.slots.block(handle.slot).size, 1)
  stays_in_band = deadline <= segment_of(arena, handle).band_end
  end = band_after_save(arena, handle, deadline)
  arena.free_bytes() > 0
    or (stays_in_band and neighbors + max(size, 1) <= arena.pool.segment_size)
    or neighbors == 0
    or arena.make_room(end, max(size, 1)) is not none
}

fn Trial.expect_same_items(self) {
  for item in @items {
    if not item.is_readable(@now) {
      expect @arena.get(item.handle, at(@now)) is none
      continue
    }

    expect @arena.get(item.handle, at(@now)) is some(bytes) and bytes == item.bytes
    expect @arena.deadline(item.handle, at(@now)) == at(item.deadline)

    // Its segment hasn't been reclaimed, and is due neither too early nor too late.
    block = @arena.slots.block(item.handle.slot)
    segment = @arena.pool.segment(@arena.pool.segment_of(block))
    expect segment.live > 0 and segment.arrivals.has(item.handle.slot)
    expect item.deadline <= segment.band_end <= item.due
  }
}

fn Trial.expect_sound_segments(self) {
  readable_items = @items.filter(item => item.is_readable(@now))
  blocks = readable_items.map(item => @arena.slots.block(item.handle.slot))
  expired_items = @items.filter(item => item.deadline <= @now < item.due)
  var in_use = 0
  for index, segment in @arena.pool.segments {
    if segment.live == 0 { continue }
    in_use += 1
    id = SegmentId(u32(index))
    expect @now < segment.band_end and @arena.schedule.segments(segment.band_end).has(id)

    var next_offset = 0, readable = 0
    own_blocks = blocks.filter(each => each.address / @segment_size == index)
    for block in own_blocks.sorted_by(each => each.address) {
      offset = block.address % @segment_size
      expect next_offset <= offset
      next_offset = offset + max(block.size, 1)
      readable += max(block.size, 1)
    }

    // An item that has expired may count as live until its band ends.
    lingering = expired_items.filter(item => segment.band_end <= item.due)
    expect readable <= segment.live <= readable + lingering.sum(item => max(item.bytes.size, 1))
    expect next_offset <= segment.used <= @segment_size
    expect segment.arrivals.size <= segment.used
    expect 2 * segment.live >= @segment_size or @arena.schedule.open_segment(segment.band_end) == id
  }

  expect in_use <= @segment_count
  expect @arena.free_bytes() == (@segment_count - in_use) * @segment_size
}

fn Trial.expect_exact_counts(self) {
  ends = @arena.schedule.upcoming_ends()
  expect ends == @plain.forecast().map(release => Tick(release.0))
  for end in ends {
    counts = @arena.schedule.segments(end).map(id => Int(@arena.pool.segment(id).live))
    expect counts == @plain.live_counts(end)
  }
}

// Lets a copy of the arena run down, and compares what happens with what was forecast.
fn Trial.expect_true_forecast(self) {
  var future = copy @arena, free_bytes = @arena.free_bytes()
  for release in @arena.forecast() {
    future.expire(release.at - 1us)
    expect future.free_bytes() == free_bytes

    free_bytes += release.bytes
    future.expire(release.at)
    expect release.bytes > 0
      and future.free_bytes() == free_bytes
      and release.free_bytes == free_bytes
  }

  expect free_bytes == @segment_count * @segment_size
}

// A Step in small types, so that generated ones are never far out of range.
type SmallStep =
  | allocate(size: u8, lifetime: u16)
  | free(pick: u8)
  | extend(pick: u8, lifetime: u16)
  | save(is_append: Bool, pick: u8, size: u8, lifetime: u16?)
  | wait(u16)
  | clear

// Sizes go up to one more than a segment holds.
fn SmallStep.widen(self, segment_size: Int) -> Step {
  match self {
    :allocate(size, lifetime) => :allocate(Int(size) % (segment_size + 2), lifetime)
    :free(pick) => :free(pick)
    :extend(pick, lifetime) => :extend(pick, lifetime)
    :save(is_append, pick, size, lifetime) =>
      :save(is_append, pick, Int(size) % (segment_size + 2), lifetime.map(micros => Int(micros)))
    :wait(micros) => :wait(micros)
    :clear => :clear
  }
}

test "an arena agrees with a plain list" (start: u32, steps: List<SmallStep>) {
  var trial = Trial.new(4, 8, start)
  skips_clears = each(false, true)  // They're frequent enough to keep the arena nearly empty.
  for step in steps {
    if not (skips_clears and step is :clear) { trial.run(step.widen(trial.segment_size)) }
  }
}

// Generated steps seldom put many items in one band, so these are drawn. They're for segments
// of 32.
fn busy_calls(spread: Int) -> Load { busy_load(spread, recent: 40, sizes: :usually_up_to(8, 33)) }

test "an arena agrees with a plain list through long, busy runs" {
  set_time_limit(120s)
  var rng = random.new(each(1..=3)), trial = Trial.new(each(1, 6, 40), 32, 0)
  calls = busy_calls(spread: each(10, 100, 500))
  for _ in 0..1000 { trial.take_turn(edit rng, calls) }
}

test "an arena agrees with a plain list through long, busy runs with saves" {
  set_time_limit(120s)
  var rng = random.new(each(1..=2)), trial = Trial.new(each(1, 3, 6, 40), 32, 0)
  calls = busy_calls(spread: each(10, 100, 500))
  saves = Load {
    ..calls,
    weights: Weights { save: 1 },
    recent: 20,
    lifetimes: :between(450, 559),
    save_extra: 0,
    saves_per_deadline: 4,
  }

  for _ in 0..500 {
    trial.take_turn(edit rng, calls)
    trial.take_turn(edit rng, saves)
  }
}

// This is for tests/out_of_handles.tests, which can't reach the arena's fields.
pub fn arena_with_two_handles() -> Arena {
  Arena { pool: Pool.new(4, 8), slots: Slots.new(limit: 2), schedule: Schedule.new() }
}
