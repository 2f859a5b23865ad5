// A helper for the scripts in test/.
import unix { Process }

pub fn peak_memory() -> Int {
  :ok(_, _, bytes) = Process.resource_usage() else panic("couldn't measure memory")
  bytes
}
