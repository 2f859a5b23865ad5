// Asks for memory shortly before it's needed. Nothing here changes an answer.
part of pool

const cache_line = 64
const prefetch_limit = 4096  // The processor keeps ahead of a longer copy by itself.

// Starts to fetch a block's first lines. The processor fetches the rest once it sees the copy.
pub inline fn Pool.prefetch(self, block: Block) {
  for line in 0..8 { @memory.prefetch(block.address + line * cache_line) }
}

// Starts to fetch the memory that a save is about to write. A save can't know where that is until
// it has read the item's slot, so it has less time to hide the wait than an allocation does.
inline fn Pool.prefetch_range(self, address: Int, size: Size) {
  for offset in 0..min(size, prefetch_limit) by cache_line { @memory.prefetch(address + offset) }
}
