// The address space: which blocks exist, where they are and what they hold. It makes no choices of
// its own.
//
// The top bits of an address name a slot, and the low 32 are an offset into it. Each slot has room
// for one block of the largest size, so a lookup takes constant time, any block can grow in place,
// and no placement can fragment the space. Only a block's own bytes take up real memory.
//
// Slots are opened outward from the middle. The block with index i is in slot middle + (i + 1) if
// it's above all the earlier ones, or middle - (i + 1) if it's below them.

const slot_size = 1 << 32
const middle_slot = 1 << 29

// Together, these leave unused addresses at the end of every slot.
pub const offset_limit = 1 << 30
pub const max_size = 1 << 31

pub type Address = Int
pub type Offset = Int where 0 <= it < offset_limit
pub type Direction = up | down

// A breach of the contract by the allocator's caller.
pub type Misuse =
  | bad_size(Int)
  | bad_alignment(Int)
  | not_a_block(Address)
  | out_of_bounds(Address, Int)
  | stale(Address, Ending)

// How a block left its address, and the number of the call that did it.
pub type Ending = freed(Int) | moved(Int)

Misuse is Shown {
  fn text(self) -> Text {
    match self {
      :bad_size(size) => "the size {size} is negative"
      :bad_alignment(alignment) => "the alignment {alignment} isn't a power of two up to 2^29"
      :not_a_block(address) => "no block starts at {hex(address)}"
      :out_of_bounds(address, size) =>
        "no block holds the {size.with_noun("byte", "bytes")} at {hex(address)}"
      :stale(address, :freed(call)) => "{hex(address)} was used after call {call} freed its block"
      :stale(address, :moved(call)) => "{hex(address)} was used after call {call} moved its block"
    }
  }
}

pub fn hex(address: Address) -> Text { "0x{u64.wrap(address).hex(1)}" }

// A block that has ended keeps its record, so that a stale address can be told from a wild one.
type Block { address: Address, contents: List<u8>, ending: Ending? = none }

pub type Space { blocks: List<Block> = [] }

pub fn Space.new() -> Space { Space {} }

// Puts a block in a slot that has never been used, above or below all the others.
pub fn Space.add(
  edit self,
  direction: Direction,
  offset: Offset,
  take contents: List<u8>,
) -> Address {
  require contents.size <= max_size

  distance = @blocks.size + 1
  if distance >= middle_slot { panic("all 2^29 slots of the address space have been used") }

  slot = if direction == :up { middle_slot + distance } else { middle_slot - distance }
  address = slot * slot_size + offset
  @blocks.push(Block { address, contents })
  address
}

// Ends the block that starts at this address, and returns what it held.
pub fn Space.remove(edit self, address: Address, ending: Ending) -> List<u8> fails Misuse {
  edit block = @blocks[@find_start(address)]
  block.ending = ending
  block.contents.take()
}

// Shortens a block, or lengthens it with zeros, and leaves it where it is.
pub fn Space.set_size(edit self, address: Address, size: Size) fails Misuse {
  require size <= max_size

  edit contents = @blocks[@find_start(address)].contents
  if size >= contents.size {
    contents.grow_to(size, 0)
  } else {
    // Real memory is given back at each power of two, so that shrinking by single bytes is cheap.
    gives_back = size.bit_width() < contents.size.bit_width()
    contents.truncate(size)
    if gives_back { contents.shrink_to_fit() }
  }
}

// Returns the size of the block that starts at this address.
pub fn Space.size_of(self, address: Address) -> Size fails Misuse {
  @blocks[@find_start(address)].contents.size
}

// Returns a range of bytes, which has to be inside one block.
pub fn Space.bytes(self, address: Address, size: Int) -> edit [u8] fails Misuse {
  if size < 0 { fail :bad_size(size) }
  edit block = @blocks.get(index_of(address)) else fail :out_of_bounds(address, size)
  start = address - block.address
  if block.ending is some(ending) and block.address / slot_size == address / slot_size {
    fail :stale(address, ending)
  }

  if start < 0 or size > block.contents.size - start { fail :out_of_bounds(address, size) }
  block.contents[start..start + size]
}

fn Space.find_start(self, address: Address) -> Size fails Misuse {
  index = index_of(address)
  block = @blocks.get(index) else fail :not_a_block(address)
  if block.address != address { fail :not_a_block(address) }
  if block.ending is some(ending) { fail :stale(address, ending) }
  index
}

// Returns the index of the only block that could hold this address. There may be no such block, or
// it may be in the mirror image of the address's slot.
fn index_of(address: Address) -> Int { (address / slot_size - middle_slot).abs() - 1 }
