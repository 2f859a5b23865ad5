// Helpers for the scripts in test/.
import expiring { Arena, Handle }
import unix { Process }

pub fn check_item(arena: Arena, handle: Handle, expected: [u8], now: MonotonicTime) {
  bytes = arena.get(handle, now) else panic("an item was lost")
  if bytes != expected { panic("an item read back wrongly") }
}

pub fn peak_memory() -> Int {
  :ok(_, _, bytes) = Process.resource_usage() else panic("couldn't measure memory")
  bytes
}
