// Draws the steps of the random tests. Each test describes its own Load, and runs what's drawn.
import random { Rng }

pub const end_of_time = 1 << 60

// A lifetime or a wait is in microseconds from now, and a negative wait steps the clock back. A
// pick counts back from the newest item.
pub type Step =
  | allocate(size: Int, lifetime: Int)
  | free(pick: Int)
  | extend(pick: Int, lifetime: Int)
  | save(is_append: Bool, pick: Int, size: Int, lifetime: Int?)
  | wait(Int)
  | clear

// Returns the index of the item that a pick stands for, or none if there are no items.
pub fn picked(pick: Int, item_count: Int) -> Int? {
  if item_count == 0 { none } else { item_count - 1 - pick % item_count }
}

// How likely each kind of step is, compared with the others.
pub data Weights {
  allocate: Int = 0,
  free: Int = 0,
  extend: Int = 0,
  save: Int = 0,
  wait: Int = 0,
  step_back: Int = 0,
  clear: Int = 0,
}

type Kind = allocate | free | extend | save | wait | step_back | clear

fn Weights.of(self, kind: Kind) -> Int {
  match kind {
    :allocate => @allocate
    :free => @free
    :extend => @extend
    :save => @save
    :wait => @wait
    :step_back => @step_back
    :clear => @clear
  }
}

fn Weights.draw(self, edit rng: Rng) -> Kind {
  Kind.all[rng.weighted(Kind.all.map(kind => F64(@of(kind)))) else panic("every weight is 0")]
}

// The numbers that may be drawn. Each limit is included.
pub type Range =
  | exactly(Int)
  | between(low: Int, high: Int)
  | usually_up_to(usual: Int, rare: Int)  // One draw in eight goes up to the second limit.
  | any_scale(scales: Int)                // Up to a power of two whose exponent is below this.

fn Range.draw(self, edit rng: Rng) -> Int {
  match self {
    :exactly(number) => number
    :between(low, high) => rng.between(low, high)
    :usually_up_to(usual, rare) => rng.between(0, if rng.below(8) == 0 { rare } else { usual })
    :any_scale(scales) => rng.between(0, 1 << rng.below(scales))
  }
}

// The second kind is the turn's lifetime, halved fewer than `scales` times.
pub type Waits = below(Int) | part_of_lifetime(scales: Int)

pub data Load {
  weights: Weights,
  saves_per_turn: Int = 0,  // These come on top of any that the weights give.
  recent: Int,              // Only this many of the newest items are picked.
  sizes: Range,
  unit: Int = 1,  // The microseconds in each unit of the times below.
  lifetimes: Range,
  waits: Waits,
  extension_extra: Range = :exactly(0),  // What an extension adds to the turn's lifetime.
  save_extra: Int = 0,                   // What a save adds to it.
  saves_per_deadline: Int = 3,           // One save in this many gives a deadline.
}

// Draws a turn, which is the load's extra saves and then one step of any kind. They share a
// lifetime, so that they often meet in one band.
pub fn Load.turn(self, edit rng: Rng, now: Int) -> List<Step> {
  span = @lifetimes.draw(edit rng) * @unit
  kinds = List.filled(@saves_per_turn, Kind.save) + [@weights.draw(edit rng)]
  kinds.map(kind => @step(edit rng, kind, span, now))
}

fn Load.step(self, edit rng: Rng, kind: Kind, span: Int, now: Int) -> Step {
  lifetime = min(span, end_of_time - now)
  pick = rng.below(@recent)
  size = @sizes.draw(edit rng)
  match kind {
    :allocate => :allocate(size, lifetime)
    :free => :free(pick)
    :extend => :extend(pick, lifetime + @extension_extra.draw(edit rng) * @unit)
    :save => {
      is_append = rng.below(2) == 0
      has_deadline = rng.below(@saves_per_deadline) == 0
      :save(is_append, pick, size, if has_deadline { lifetime + @save_extra * @unit } else { none })
    }
    :wait => match @waits {
      :below(limit) => :wait(rng.below(limit) * @unit)
      :part_of_lifetime(scales) => :wait(lifetime >> rng.below(scales))
    }
    :step_back => :wait(-min(span / 8, now))
    :clear => :clear
  }
}

// Mostly allocations, whose lifetimes are within `spread` units of each other, so that many items
// share each band.
pub fn busy_load(spread: Int, recent: Int, sizes: Range) -> Load {
  Load {
    weights: Weights { allocate: 10, free: 6, extend: 3, wait: 1 },
    recent,
    sizes,
    lifetimes: :between(501 - spread, 500),
    waits: :below(spread),
    extension_extra: :between(0, 59),
    save_extra: 30,
  }
}
