// Divides the future into time bands, which are finer for nearer deadlines.
//
// A band's width is a power of two, and it ends on a multiple of that width. So the end of a wide
// band is also the end of one of the narrower bands that replace it as it draws near. That lets a
// band be known by its end alone, and lets old and new items share its segments.

// Microseconds since the earliest MonotonicTime.
pub type Tick = Int where 0 <= it <= 1 << 60

pub fn to_tick(time: MonotonicTime) -> Tick {
  claim to_time(result) == time

  (time - MonotonicTime.distant_past()).micros()
}

pub fn to_time(tick: Tick) -> MonotonicTime { MonotonicTime.distant_past() + tick * 1us }

// Returns the end of the band that a deadline belongs to, which is when its segment is reclaimed.
pub fn band_end(deadline: Tick, now: Tick) -> Tick {
  require now < deadline

  // The band never ends before the deadline, and outlasts it by at most an eighth of the lifetime.
  claim deadline <= result <= deadline + (deadline - now) / 8
  claim is_pending(result, now)

  width = band_width(deadline - now)
  end = (deadline + width - 1) & ~(width - 1)
  proof aligned_end_is_pending(end, width, now)
  end
}

// There are eight bands for each doubling of the lifetime.
fn band_width(lifetime: Tick) -> Int {
  claim result.is_power_of_two()
  claim lifetime < 16 * result
  claim result == 1 or 8 * result <= lifetime

  1 << (lifetime / 16).bit_width()
}

// Whether a band could end at this future time. The further away an end is, the rounder it is.
pub spec fn is_pending(end: Tick, now: Tick) -> Bool {
  now < end and ((end - now) >> end.trailing_zeros()) < 17
}

proof fn aligned_end_is_pending(end: Tick, width: Tick, now: Tick) {
  require width.is_power_of_two(), (end & (width - 1)) == 0, now < end < now + 17 * width
  claim is_pending(end, now) by bits
}
