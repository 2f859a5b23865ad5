// Packs a slot into 16 bytes, since nearly every call waits for one to come from memory. Outside
// this file, only claims read `packed`.
part of slots

// A slot has one of three forms, which the sign of `packed` tells apart. Its *span* is the time
// from the table's epoch to the item's deadline.
//
//   Form     `packed`                      `place`
//   empty    0                             nothing
//   narrow   span * size_limit + size      the item's address
//   wide     -1 - the item's address       where its WideSlot is
//
// An empty slot reads as a narrow one whose deadline is the epoch, so a read needn't test for it. A
// wide one keeps the address so that the item's bytes and its WideSlot can be fetched together.
type Slot { packed: Int where -1 - max_address <= it, generation: u32, place: u32 }

// An address is a Size, and this is the largest. With that bound on `packed`, reading a wide slot's
// address needs no guard.
const max_address = 1 << 56

// A narrow item is under 64 KiB, starts in the first 4 GiB of memory, and is due within about four
// years of the epoch. Any other is wide.
const size_bits = 16
const size_limit = 1 << size_bits
const address_limit = 1 << 32
const span_limit = 1 << 47

inline fn fits_narrow(span: Int, block: Block) -> Bool {
  0 < span < span_limit and block.size < size_limit and block.address < address_limit
}

fn Slot.empty(generation: u32 = 0) -> Slot { Slot { packed: 0, generation, place: 0 } }

inline fn Slot.make_empty(edit self) { @packed = 0 }

inline fn Slot.make_narrow(edit self, span: Int, block: Block) {
  require fits_narrow(span, block)

  @packed = span * size_limit + block.size
  @place = u32(block.address)
}

inline fn Slot.make_wide(edit self, address: Size, place: u32) {
  @packed = -1 - address
  @place = place
}

fn Slot.is_wide(self) -> Bool { @packed < 0 }

inline fn Slot.narrow_span(self) -> Int { @packed >> size_bits }

inline fn Slot.narrow_block(self) -> Block {
  Block { address: @place, size: u32(@packed & (size_limit - 1)) }
}

inline fn Slot.wide_address(self) -> Size {
  require @is_wide()

  -1 - @packed
}
