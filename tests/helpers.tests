// Helpers for the tests, whose times are in microseconds. Seen from time 0, the deadlines from 961
// to 1024 share a band that ends at 1024. So do 1921 to 2048, and 3841 to 4096.
import expiring { Arena, Handle }

pub fn at(micros: Int) -> MonotonicTime { MonotonicTime.distant_past() + micros * 1us }

// Allocates an item at time 0.
pub fn add_item(edit arena: Arena, text: Str, deadline: Int = 1000) -> ignorable Handle {
  arena.allocate(text, at(deadline), at(0))
}

pub fn text_of(arena: Arena, handle: Handle, now: Int = 0) -> Text? {
  (try arena.get(handle, at(now))).utf8_lossy()
}

// Returns each release's time and bytes.
pub fn releases(arena: Arena) -> List<(Int, Int)> {
  arena.forecast().map(release => (Int((release.at - at(0)).micros()), release.bytes))
}
