// Keeps the arena's long lists from pausing it. In a program that uses tasks, a list that outgrows
// its room may be copied. Spare room costs nothing until it's touched, so a list that has started
// to get long asks for all that it's likely to need.

const long_size = 1 << 15

// Room for items of one byte could take more address space than the system would give.
const capacity_per_entry = 64

// The most entries that a list is likely to need, in an arena of this many bytes.
pub fn likely_size(capacity: Int) -> Int { capacity / capacity_per_entry }

pub inline fn push<T>(edit list: List<T>, take entry: T, likely: Int) {
  if long_size <= list.size < likely { list.reserve_exact(likely - list.size) }
  list.push(entry)
}
