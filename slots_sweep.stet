// Finds expired slots for reuse. Each new item pays for sweeping a few.
part of slots

// After every `sweep_period` new items, the next `sweep_length` slots are swept. That's four slots
// for each item, so the table is never much more than 4/3 the size of the most items alive at once.
const sweep_period = 64
const sweep_length = 256

// Where the next stretch starts, and how many more items have to be added before it's swept.
type Sweep { next: Size = 0, adds_left: Int = sweep_period }

// Counts an attempt to add an item, and sweeps if it's time to.
inline fn Slots.pay_for_sweep(edit self, now: Tick) {
  @sweep.adds_left -= 1
  if @sweep.adds_left == 0 { @free_expired(now) }
}

// Frees the expired slots in the next stretch of the table.
fn Slots.free_expired(edit self, now: Tick) {
  claim @frees_only_expired(old self, now)
  claim @keeps_live_slots(old self, now)

  start = @sweep.next
  end = min(start + sweep_length, @awake)

  // Which slots have expired can't be predicted, so they're gathered without a branch.
  var expired = [u32(0); sweep_length], count = 0
  for index in start..end {
    // It gathers only slots that have expired and aren't vacant, and none twice.
    invariant every i in 0..count { @epoch < @deadline_at(expired[i]) <= now }
    invariant every i in 0..count {
      expired[i] < index and every j in 0..i { expired[j] < expired[i] }
    }

    deadline = @deadline(SlotId(u32(index)))
    expired[count] = u32(index)
    count += Int((@epoch < deadline) & (deadline <= now))
  }

  for done, index in expired[..count] {
    // Those that are left aren't vacant yet, so none is listed twice.
    invariant every i in done..count { @epoch < @deadline_at(expired[i]) <= now }

    @free(SlotId(index))
  }

  @sweep = Sweep { next: if end == @awake { 0 } else { end } }
}
