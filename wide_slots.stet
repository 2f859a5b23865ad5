// Holds the deadline and size of each wide item, which is one that doesn't fit in its slot.
//
// A WideSlot that no item has is *unused*. Those are chained through their own spare bytes, since a
// list of them would make each wide item cost more.
import ./bands { Tick }
import ./growth

pub type WideSlot {
  pub readonly deadline: Tick,
  pub readonly size: u32,
  pub readonly owner: ProofOnly<Int?>,  // The index of its slot, or none if it's unused.
  previous: u32 = 0,  // If it's unused, the place of the one that became unused before it.
}

pub fn WideSlot.new(deadline: Tick, size: u32, owner: Int) -> WideSlot {
  WideSlot { deadline, size, owner: proof_only(some(owner)) }
}

pub type WideSlots {
  pub readonly entries: List<WideSlot> = [],
  last_unused: u32 = 0,
  unused_count: Size = 0,
  chain: ProofOnly<[u32]> = proof_only([]),  // The places of the unused ones.
}
  // The unused ones are chained from the last to the first, and each is in the chain once.
  claim @chain.size == @unused_count
  claim if @chain.last() is some(place) { place == @last_unused }
  claim every i in 1..@chain.size { @entries.get(@chain[i])?.previous == @chain[i - 1] }
  claim every place in @chain { place < @entries.size and @entries[place].owner is none }
  claim @chain.all_distinct(place => place)

pub fn WideSlots.new() -> WideSlots { WideSlots {} }

// Stores a WideSlot, over an unused one if there is any, and returns its place.
pub inline fn WideSlots.add(edit self, wide: WideSlot, likely_size: Int) -> u32 {
  if @unused_count == 0 {
    place = u32(@entries.size)
    growth.push(edit @entries, wide, likely_size)
    return place
  }

  place = @last_unused
  @last_unused = @entries[place].previous
  @unused_count -= 1
  @chain = proof_only(@chain[..@unused_count])
  @entries[place] = wide
  place
}

pub inline fn WideSlots.update(edit self, place: u32, wide: WideSlot) {
  proved require @is_used(place)

  @entries[place] = wide
}

pub inline fn WideSlots.remove(edit self, place: u32) {
  proved require @is_used(place)

  @entries[place].owner = proof_only(none)
  @entries[place].previous = @last_unused
  @last_unused = place
  @unused_count += 1
  @chain = proof_only(@chain + [place])
}

pub fn WideSlots.clear(edit self) {
  @entries.clear()
  @unused_count = 0
  @chain = proof_only([])
}

pub spec fn WideSlots.is_used(self, place: u32) -> Bool {
  @entries.get(place) is some(wide) and wide.owner is not none
}
