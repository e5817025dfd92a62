// The address space: which blocks exist, where they are and what they hold. It makes no choices of
// its own.
//
// The top bits of an address name a slot, and the low 32 are an offset into it. Each slot has room
// for one block of the largest size, so a lookup takes constant time, any block can grow in place,
// and no placement can fragment the space. Only a block's own bytes take up real memory.
//
// Slots are opened outward from the middle. The one with index i is number middle + (i + 1) if
// it's above all the earlier ones, or middle - (i + 1) if it's below them.
import ./memory { max_size }

const slot_size = 1 << 32
const middle_slot = 1 << 29

// With a block of `max_size`, this leaves unused addresses at the end of every slot.
pub const offset_limit = 1 << 30

pub type Address = Int
pub type Offset = Int where 0 <= it < offset_limit
pub type Alignment = u32 where 1 <= it <= offset_limit / 2 and it.is_power_of_two()
pub type Direction = up | down

// A breach of the contract by the allocator's caller.
pub type Misuse =
  | bad_size(Int)
  | bad_alignment(Int)
  | not_a_block(Address)
  | out_of_bounds(Address, Int)
  | stale(Address, Ending)

// How a block left its address, and the number of the call that did it.
pub type Ending = freed(Int) | moved(Int)

Misuse is Shown {
  fn text(self) -> Text {
    match self {
      :bad_size(size) => "the size {size} is negative"
      :bad_alignment(alignment) => "the alignment {alignment} isn't a power of two up to 2^29"
      :not_a_block(address) => "no block starts at {hex(address)}"
      :out_of_bounds(address, size) =>
        "no block holds the {size.with_noun("byte", "bytes")} at {hex(address)}"
      :stale(address, :freed(call)) => "{hex(address)} was used after call {call} freed its block"
      :stale(address, :moved(call)) => "{hex(address)} was used after call {call} moved its block"
    }
  }
}

pub fn hex(address: Address) -> Text { "0x{u64.wrap(address).hex(1)}" }

// What a block takes with it when it moves. Its two narrow fields keep a slot small, since slots
// count toward a run's limit on memory.
pub type Block {
  pub readonly contents: List<u8>,
  pub readonly alignment: Alignment,
  // The most real memory that the contents may hold, by the rule in memory.stet. They hold less in
  // a copy of the heap, until the block next grows.
  room: u32,
  // The number of the call that allocated it.
  pub readonly origin: Size,
} where contents.size <= max_size and room <= max_size

pub fn Block.new(take contents: List<u8>, alignment: Alignment, origin: Size) -> Block {
  require contents.size <= max_size

  room = u32(contents.size)
  Block { contents, alignment, room, origin }
}

// Lengthens a block with zeros.
fn Block.grow(edit self, size: Size) {
  require size <= max_size

  @room = u32(memory.room_after_growth(size, @room))
  @contents.reserve_exact(Int(@room) - @contents.size)
  @contents.grow_to(size, 0)
}

// Copies a block to memory of just its size.
fn Block.give_back_room(edit self) {
  @contents.shrink_to_fit()
  @room = u32(@contents.size)
}

// A slot remembers a block that has left it, so that a stale address can be told from a wild one.
type Slot { address: Address, block: Block, ending: Ending? = none }
  where address > 0 and address % slot_size < offset_limit

pub type Space { slots: List<Slot> = [] }
  claim @slots.size < middle_slot
  claim every index, slot in @slots { index_of(slot.address) == index }
  claim every slot in @slots { slot.ending is none or slot.block.contents.is_empty() }

pub fn Space.new() -> Space { Space {} }

// Puts a block in a slot that has never been used, above or below all the others.
pub fn Space.add(edit self, direction: Direction, offset: Offset, take block: Block) -> Address {
  claim before out_of_addresses() { (old @slots).size == (1 << 29) - 1 }
  claim @slots.size == (old @slots).size + 1
  claim result > 0 and result % slot_size == offset
  claim (old self).is_beyond(result, direction)
  claim not (old self).has_used(result) and @block_at(result) == (old block).as_seen()
  claim @agrees_except_at(old self, result)
  claim @total() == (old self).total() + (old block).contents.size

  distance = @slots.size + 1
  if distance >= middle_slot { out_of_addresses() }

  number = if direction == :up { middle_slot + distance } else { middle_slot - distance }
  address = number * slot_size + offset
  @slots.push(Slot { address, block })
  address
}

pub fn out_of_addresses() -> never { panic("all 2^29 slots of the address space have been used") }

// Puts a block at an address that another has left.
pub fn Space.reuse(edit self, address: Address, take block: Block) {
  claim address > 0
  claim (old self).is_vacant(address) and @block_at(address) == (old block).as_seen()
  claim @agrees_except_at(old self, address)
  claim @total() == (old self).total() + (old block).contents.size

  // As a `proved require`, this would have to be proved again in every program that imports it.
  edit slot = @slots[index_of(address)]
  if slot.address != address or slot.ending is none { panic("the address isn't vacant") }
  slot = Slot { address, block }
}

// Takes out the block that starts at this address.
pub fn Space.remove(edit self, address: Address, ending: Ending) -> Block fails Misuse {
  claim fails == ((old self).block_at(address) is none)
  claim if succeeds {
    (old self).block_at(address) == result.as_seen()
      and @is_vacant(address)
      and @total() == (old self).total() - result.contents.size
  }

  claim if succeeds { @agrees_except_at(old self, address) } else { identical(self, old self) }

  edit slot = @slots[@find_start(address)]
  slot.ending = ending
  replace(edit slot.block, Block([], alignment: 1, origin: 0))
}

// Shortens a block, or lengthens it with zeros, and leaves it where it is. `in_use` is the total
// size that the live blocks will then have.
pub inline fn Space.set_size(edit self, address: Address, size: Size, in_use: Size) fails Misuse {
  require size <= max_size
  claim fails == ((old self).block_at(address) is none)
  claim if (old self).block_at(address) is some(before) {
    @block_at(address) is some(after)
      and after.contents.size == size
      and keeps(before, after)
      and every at in before.contents.size..size { after.contents[at] == 0 }
      and @total() == (old self).total() - before.contents.size + size
  }

  claim @agrees_except_at(old self, address)

  index = @find_start(address)
  edit block = @slots[index].block
  if size >= block.contents.size { return block.grow(size) }

  block.contents.truncate(size)
  if not memory.should_give_back(size, block.room, in_use) { return }
  if memory.needs_others_room(size) { @give_back_others_room(index) }
  @slots[index].block.give_back_room()
}

fn Space.give_back_others_room(edit self, index: Size) {
  for other, edit slot in @slots {
    if other != index { slot.block.give_back_room() }
  }
}

// Returns the size of the block that starts at this address.
pub fn Space.size_of(self, address: Address) -> Size fails Misuse {
  @slots[@find_start(address)].block.contents.size
}

// Returns the origin of the oldest live block.
pub fn Space.earliest_origin(self) -> Size? {
  claim every address: Address {
    if @block_at(address) is some(block) { result is some(origin) and origin <= block.origin }
  }

  claim if result is some(origin) {
    any address: Address { @block_at(address) is some(block) and block.origin == origin }
  }

  var earliest: Size? = none
  for index, slot in @slots {
    invariant if earliest is some(origin) {
      any done in 0..index {
        @block_at(@slots[done].address) is some(block) and block.origin == origin
      }
    }

    if slot.ending is none {
      earliest = min(earliest else slot.block.origin, slot.block.origin)
    }
  }

  earliest
}

// Returns a range of bytes, which has to be inside one block.
pub fn Space.bytes(self, address: Address, size: Int) -> edit [u8] fails Misuse {
  edit slot = @slots[@find_range(address, size)]
  start = address - slot.address
  slot.block.contents[start..start + size]
}

fn Space.find_range(self, address: Address, size: Int) -> Size fails Misuse {
  claim succeeds == @holds(address, size)

  if size < 0 { fail :bad_size(size) }
  index = index_of(address)
  slot = @slots.get(index) else fail :out_of_bounds(address, size)
  if slot.ending is some(ending) and slot.address / slot_size == address / slot_size {
    fail :stale(address, ending)
  }

  start = address - slot.address
  if start < 0 or size > slot.block.contents.size - start { fail :out_of_bounds(address, size) }
  prove @block_at(slot.address) == slot.block.as_seen()
  index
}

fn Space.find_start(self, address: Address) -> Size fails Misuse {
  index = index_of(address)
  slot = @slots.get(index) else fail :not_a_block(address)
  if slot.address != address { fail :not_a_block(address) }
  if slot.ending is some(ending) { fail :stale(address, ending) }
  index
}

// Returns the index of the only slot that could hold this address. That slot may not be open yet,
// or may have been opened on the other side of the middle.
fn index_of(address: Address) -> Int { (address / slot_size - middle_slot).abs() - 1 }

// The definitions below are only for claims.

// A block as a caller sees it. That leaves out its room, which another block's resize may take.
spec fn Block.as_seen(self) -> Block { Block { ..self, room: 0 } }

// The live block that starts at this address.
pub spec fn Space.block_at(self, address: Address) -> Block? {
  slot = try @slots.get(index_of(address))
  if slot.address == address and slot.ending is none { slot.block.as_seen() } else { none }
}

// Whether a block has ever started at this address.
pub spec fn Space.has_used(self, address: Address) -> Bool {
  @slots.get(index_of(address)) is some(slot) and slot.address == address
}

// Whether an address is above, or below, every one that a block has ever had.
pub spec fn Space.is_beyond(self, address: Address, direction: Direction) -> Bool {
  every used: Address {
    if @has_used(used) {
      if direction == :up { address > used } else { address < used }
    }
  }
}

// Whether this still counts all of an earlier space's addresses as used.
pub spec fn Space.remembers(self, earlier: Space) -> Bool {
  every address: Address {
    if earlier.has_used(address) { @has_used(address) }
  }
}

pub spec fn Space.is_vacant(self, address: Address) -> Bool {
  @has_used(address) and @block_at(address) is none
}

// The total size of the live blocks.
pub spec fn Space.total(self) -> Int {
  @slots.sum(slot => if slot.ending is none { slot.block.contents.size } else { 0 })
}

// Whether a range is all inside one live block.
pub spec fn Space.holds(self, address: Address, size: Int) -> Bool {
  any start: Address {
    @block_at(start) is some(block) and is_inside(address - start, size, block)
  }
}

pub spec fn is_inside(at: Int, size: Int, block: Block) -> Bool {
  0 <= at <= at + size <= block.contents.size
}

pub spec fn Space.agrees_except_at(self, other: Space, changed: Address) -> Bool {
  every address: Address {
    address == changed
      or (@block_at(address) == other.block_at(address)
        and @has_used(address) == other.has_used(address))
  }
}

// Whether a resized block has its old alignment and origin, and as many of its old bytes as fit.
pub spec fn keeps(before: Block, after: Block) -> Bool {
  after.alignment == before.alignment
    and after.origin == before.origin
    and every i in 0..min(before.contents.size, after.contents.size) {
      after.contents[i] == before.contents[i]
    }
}

// Not even the address just past a block's end is in another block.
pub proof fn blocks_are_apart(space: Space, low: Address, high: Address) {
  claim if low < high and space.block_at(low) is some(block) and space.block_at(high) is not none {
    low + block.contents.size < high
  }
}

// A slot starts at a multiple of every alignment, so an address is aligned just as its offset is.
pub proof fn offset_sets_alignment(address: Address, offset: Offset, alignment: Alignment) {
  require address > 0, address % slot_size == offset
  claim address % alignment == offset % alignment
  claim address % (2 * alignment) == offset % (2 * alignment)
}
