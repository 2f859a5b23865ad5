// Divides the future into time bands, which are finer for nearer deadlines.
//
// A band's width is a power of two, and it ends on a multiple of that width. So the end of a wide
// band is also the end of one of the narrower bands that replace it as it draws near. That lets a
// band be known by its end alone, and lets old and new items share its segments.

// Microseconds since the earliest MonotonicTime.
pub type Tick = Int where 0 <= it <= 1 << 60

pub fn to_tick(time: MonotonicTime) -> Tick {
  claim to_time(result) == time

  (time - MonotonicTime.distant_past()).micros()
}

pub fn to_time(tick: Tick) -> MonotonicTime { MonotonicTime.distant_past() + tick * 1us }

// Returns the end of the band that a deadline belongs to, which is when its segment is reclaimed.
pub fn band_end(deadline: Tick, now: Tick) -> Tick {
  require now < deadline

  // The band never ends before the deadline, and outlasts it by at most an eighth of the lifetime.
  claim deadline <= result <= deadline + (deadline - now) / 8

  width = band_width(deadline - now)
  (deadline + width - 1) & ~(width - 1)
}

// There are eight bands for each doubling of the lifetime.
fn band_width(lifetime: Tick) -> Int {
  claim result.is_power_of_two()
  claim lifetime < 16 * result
  claim result == 1 or 8 * result <= lifetime

  1 << (lifetime / 16).bit_width()
}
