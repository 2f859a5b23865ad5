// Laws about the package's calls. This file is only here for its proofs, and users can't import it.
import ./expiring { Arena, Handle }

// `get` returns a place, so it can't have a claim of its own.
pub fn get_agrees_with_has(arena: Arena, handle: Handle, now: MonotonicTime) -> Bool {
  claim result == arena.has(handle, now)

  arena.get(handle, now) is not none
}

// Once the arena has reached an item's deadline, the item is gone, and Arena's claim keeps it so.
pub fn expire_at_deadline(edit arena: Arena, handle: Handle, deadline: MonotonicTime) {
  claim if (old arena).expires_at(handle, deadline) { arena.is_gone(handle) }

  arena.expire(deadline)
}
