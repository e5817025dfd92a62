// The allocator that a test is given. README.md states its contract.
import random
import ./memory { max_size }
import ./plan { Choice, Plan, Quirk }
import ./space {
  Address, Alignment, Block, Direction, Misuse, Offset, Space, is_inside, keeps, offset_limit,
  offset_sets_alignment, out_of_addresses,
}

// A normal block starts on a cache line, which is as much as most allocators give a small one.
const normal_alignment = 64

// How many of a block's bytes can stay at an address that it gives up.
const max_leftovers = 64

// The most bytes that can be in use at once. It stops a size that was read from junk from filling
// the machine's memory.
pub type Capacity = Int where 0 <= it <= max_size
pub const default_capacity: Capacity = 1 << 30

// A request that would take the bytes in use past the capacity, or one that fit and was refused,
// in which case `capacity` is none. It isn't a breach of the contract.
pub data OutOfMemory { size: Int, capacity: Capacity? }

internal fn OutOfMemory.refusal(size: Int) -> OutOfMemory { OutOfMemory { size, capacity: none } }

OutOfMemory is Shown {
  fn text(self) -> Text {
    capacity = @capacity else return "a request for {@size.with_noun("byte", "bytes")} was refused"
    "a block of {@size} bytes doesn't fit in the capacity of {capacity}"
  }
}

// What a caller asked for.
pub type Call =
  | allocate(size: Size, alignment: Int)
  | allocate_zeroed(size: Size, alignment: Int)
  | resize(old_size: Size, size: Size)
  | free(size: Size)

Call is Shown {
  fn text(self) -> Text {
    match self {
      :allocate(size, alignment) => "allocate({size}, alignment: {alignment})"
      :allocate_zeroed(size, alignment) => "allocate_zeroed({size}, alignment: {alignment})"
      :resize(old_size, size) => "resize(from {old_size} to {size})"
      :free(size) => "free(a block of {size})"
    }
  }
}

// Returns the size that a call asks for, or none if it isn't a request.
internal fn Call.requested_size(self) -> Size? {
  match self {
    :allocate(size, _) | :allocate_zeroed(size, _) | :resize(_, size) => size
    :free(_) => none
  }
}

// Whether this quirk can make any difference to such a call.
internal fn Call.can_have(self, quirk: Quirk) -> Bool {
  match quirk {
    :dirty_contents => match self {
      :allocate(size, _) => size > 0
      :resize(old_size, size) => size > old_size
      :allocate_zeroed(_, _) | :free(_) => false
    }
    :minimal_alignment | :falling_address | :immediate_reuse | :refusal => self is not :free(_)
    :move_on_shrink => self is :resize(old_size, size) and size <= old_size
    :move_on_growth => self is :resize(old_size, size) and size > old_size
  }
}

pub type Allocator {
  plan: Plan,
  space: Space = Space.new(),
  // The addresses that blocks have left and none has taken since, with the latest last.
  vacated: List<Address> = [],
  // The bytes that were left at those addresses. It's none until a test asks for them.
  leftovers: Map<Address, List<u8>>? = none,
  pub readonly capacity: Capacity,
  // The total size of the live blocks.
  pub readonly bytes_in_use: Size = 0,
  // The calls that have succeeded or been refused. Call number n is calls[n - 1].
  pub readonly calls: List<Call> = [],
}
  claim @bytes_in_use == @space.total() and @bytes_in_use <= @capacity
  claim every address in @vacated { @space.is_vacant(address) }
  claim every i in 0..@vacated.size {
    every j in 0..i { @vacated[j] != @vacated[i] }
  }
  claim every address: Address {
    @space.has_used(address) or left_at(@leftovers, address).is_empty()
  }

// Returns an allocator whose awkward choices come from a seed. With seed 0, it's awkward at every
// chance, and each other seed has its own mix. No seed refuses a request.
pub fn Allocator.new(seed: Int = 0, capacity: Capacity = default_capacity) -> Allocator {
  claim result.is_unused(capacity)
  claim if seed == 0 {
    every choice: Choice { result.plan.is_awkward(choice) == (choice.quirk != :refusal) }
  }

  claim result.never_refuses()

  Allocator.following(Plan(seed, :everything, []), capacity)
}

// Returns an allocator whose choices are all normal.
pub fn Allocator.normal(capacity: Capacity = default_capacity) -> Allocator {
  claim result.is_unused(capacity)
  claim every choice: Choice { not result.plan.is_awkward(choice) }

  Allocator.with_choices(0, [], capacity)
}

// Returns an allocator that's normal apart from these choices. The seed supplies their details,
// such as the junk.
pub fn Allocator.with_choices(
  seed: Int,
  choices: [Choice],
  capacity: Capacity = default_capacity,
) -> Allocator {
  claim result.is_new_with(seed, choices, capacity)

  Allocator.following(Plan(seed, :nothing, choices), capacity)
}

// Returns a seed's own allocator, except that it refuses one call, if it's given one.
internal fn Allocator.seeded(seed: Int, refused_call: Size?, capacity: Capacity) -> Allocator {
  claim result.is_unused(capacity) and result.plan.seed == seed
  claim every call: Size { result.refuses(call) == (call == refused_call) }
  claim every choice: Choice {
    choice.quirk == :refusal
      or result.plan.is_awkward(choice) == Allocator(seed, capacity).plan.is_awkward(choice)
  }

  call = refused_call else return Allocator(seed, capacity)
  Allocator.following(Plan(seed, :everything, [Choice.refusal(call)]), capacity)
}

internal fn Allocator.following(take plan: Plan, capacity: Capacity) -> Allocator {
  Allocator { plan, capacity }
}

// From now on, a block that gives up its address leaves its first 64 bytes there, and the next
// block at that address gets them in place of junk.
pub fn Allocator.keep_leftovers(edit self) {
  claim never panics
  claim @keeps_leftovers() and identical(self, Allocator { ..old self, leftovers: @leftovers })
  claim every address: Address { @leftovers_at(address) == (old self).leftovers_at(address) }

  if @leftovers is none { @leftovers = Map<Address, List<u8>>() }
}

// Returns the address of a new block, which may hold anything.
pub fn Allocator.allocate(edit self, size: Int, alignment: Int = 8) -> Address
    fails Misuse | OutOfMemory {
  claim never panics except [out_of_addresses]
  claim succeeds == ((old self).can_allocate(size, alignment) and not (old self).will_refuse())
  claim if succeeds {
    @has_added(old self, result, size, alignment)
      and @has_listed(old self, :allocate(size, alignment))
  } else if (old self).can_allocate(size, alignment) {
    fails OutOfMemory { size: _, capacity: none }
      and @has_only_listed(old self, :allocate(size, alignment))
  } else {
    identical(self, old self)
  }

  claim if succeeds {
    @is_filled_as_chosen(result, from: 0, (old self).leftovers_at(result))
  }

  claim if succeeds { @is_placed_as_chosen(old self, result, alignment) }
  claim @has_tracked_leftovers(old self)

  valid_alignment = @check_allocation(size, alignment)
  @request(:allocate(size, alignment), size)
  address = @place(@new_block(size, valid_alignment))
  @fill_placed(address, from: 0, to: size)
  address
}

// Returns the address of a new block of zeros.
pub fn Allocator.allocate_zeroed(edit self, size: Int, alignment: Int = 8) -> Address
    fails Misuse | OutOfMemory {
  claim never panics except [out_of_addresses]
  claim succeeds == ((old self).can_allocate(size, alignment) and not (old self).will_refuse())
  claim if succeeds {
    @has_added(old self, result, size, alignment)
      and @has_listed(old self, :allocate_zeroed(size, alignment))
  } else if (old self).can_allocate(size, alignment) {
    fails OutOfMemory { size: _, capacity: none }
      and @has_only_listed(old self, :allocate_zeroed(size, alignment))
  } else {
    identical(self, old self)
  }

  claim if succeeds {
    @block_at(result) is some(added) and added.contents.all(byte => byte == 0)
  }

  claim if succeeds { @is_placed_as_chosen(old self, result, alignment) }
  claim @has_tracked_leftovers(old self)

  valid_alignment = @check_allocation(size, alignment)
  @request(:allocate_zeroed(size, alignment), size)
  address = @place(@new_block(size, valid_alignment))

  // The zeros overwrite whatever was left at this address, so it's gone for any later block too.
  @discard_leftovers(address)
  address
}

// Changes a block's size, and returns its address, which may be a new one. The block keeps its
// alignment and as many of its bytes as fit. Added bytes may hold anything.
pub fn Allocator.resize(edit self, address: Address, size: Int) -> Address
    fails Misuse | OutOfMemory {
  claim never panics except [out_of_addresses]
  claim succeeds
    == ((old self).block_at(address) is some(before)
      and (old self).has_room(size, before.contents.size)
      and not (old self).will_refuse())
  claim if fails {
    if (old self).block_at(address) is some(before)
        and (old self).has_room(size, before.contents.size) {
      fails OutOfMemory { size: _, capacity: none }
        and @has_only_listed(old self, :resize(before.contents.size, size))
    } else {
      identical(self, old self)
    }
  }

  claim if succeeds and (old self).block_at(address) is some(before) {
    @block_at(result) is some(after)
      and after.contents.size == size
      and keeps(before, after)
      and @bytes_in_use == old @bytes_in_use - before.contents.size + size
      and @has_listed(old self, :resize(before.contents.size, size))
      and (result == address or (result > 0 and result % before.alignment == 0))
  }

  claim if succeeds and result != address {
    (old self).block_at(result) is none
      and @block_at(address) is none
      and @vacated == (old self).vacated_apart_from(result) + [address]
  }

  claim if succeeds {
    every other: Address {
      other == address or other == result or @block_at(other) == (old self).block_at(other)
    }
  }

  claim @space.remembers(old @space)
  claim @has_tracked_leftovers(old self)
  claim if succeeds and (old self).block_at(address) is some(before) {
    left = if result == address { [] } else { (old self).leftovers_at(result) }
    @is_filled_as_chosen(result, from: before.contents.size, left)
      and if @chose(if size > before.contents.size { :move_on_growth } else { :move_on_shrink }) {
        result != address and @is_placed_as_chosen(old self, result, before.alignment)
      } else {
        result == address and @vacated == old @vacated
      }
  }

  old_size = @space.size_of(address)
  @check_room(size, replacing: old_size)

  @request(:resize(old_size, size), size)
  if @chooses(if size > old_size { :move_on_growth } else { :move_on_shrink }) {
    return @move(address, old_size, size)
  }

  @set_size(address, old_size, size)
  @dirty(address, from: old_size, to: size)
  address
}

// Ends a block. Its addresses mustn't be used again.
pub fn Allocator.free(edit self, address: Address) fails Misuse {
  claim never panics
  claim if (old self).block_at(address) is some(freed) {
    succeeds
      and @block_at(address) is none
      and @bytes_in_use == old @bytes_in_use - freed.contents.size
      and @has_listed(old self, :free(freed.contents.size))
  } else {
    fails and identical(self, old self)
  }

  claim @space.agrees_except_at(old @space, address)
  claim if succeeds { @vacated == old @vacated + [address] }
  claim @has_tracked_leftovers(old self)

  @leave_leftovers(address)
  block = @space.remove(address, :freed(@calls.size + 1))
  @calls.push(:free(block.contents.size))
  @bytes_in_use -= block.contents.size
  @vacated.push(address)
}

// Returns a range of bytes inside one block, which can be read or changed in place, as in
// `heap.bytes(node, 4).store_le32(0, n)`.
pub fn Allocator.bytes(self, address: Address, size: Int) -> edit [u8] fails Misuse {
  @space.bytes(address, size)
}

// Copies bytes into a block.
pub fn Allocator.write(edit self, address: Address, bytes: [u8]) fails Misuse {
  claim never panics
  claim succeeds == (old @space).holds(address, bytes.size)
  claim if succeeds { @has_written(old self, address, bytes) } else { identical(self, old self) }

  @bytes(address, bytes.size).copy_from(bytes)
}

// Reads a number or an address from eight bytes, with the lowest first.
pub fn Allocator.load(self, address: Address) -> Int fails Misuse {
  claim never panics
  claim succeeds == @space.holds(address, 8)
  claim if succeeds { @bytes(address, 8) == bytes_of(result) }

  Int.wrap(@bytes(address, 8).load_le64(0))
}

// Writes a number or an address in eight bytes, with the lowest first.
pub fn Allocator.store(edit self, address: Address, value: Int) fails Misuse {
  claim never panics
  claim succeeds == (old @space).holds(address, 8)
  claim if succeeds {
    @has_written(old self, address, bytes_of(value)) and @load(address) == value
  } else {
    identical(self, old self)
  }

  @bytes(address, 8).store_le64(0, u64.wrap(value))
}

internal fn Allocator.may_refuse(self) -> Bool { @plan.may_refuse() }

// Returns the failure of each request that this heap has refused.
internal fn Allocator.refusals(self) -> List<OutOfMemory> {
  @plan.refused_calls().filter_map(number => {
    call = try @calls.get(number - 1)
    OutOfMemory.refusal(try call.requested_size())
  })
}

internal fn Allocator.has_refused_a_block(self) -> Bool {
  @plan.refused_calls()
    .any(number => @calls.get(number - 1) is some(:allocate(_, _) | :allocate_zeroed(_, _)))
}

// Returns the number of the call that allocated the oldest live block.
internal fn Allocator.oldest_block(self) -> Size? { @space.earliest_origin() }

fn Allocator.check_allocation(self, size: Int, alignment: Int) -> Alignment
    fails Misuse | OutOfMemory {
  valid_alignment = Alignment.of(alignment) else fail Misuse.bad_alignment(alignment)
  @check_room(size, replacing: 0)
  valid_alignment
}

fn Allocator.check_room(self, size: Int, replacing: Size) fails Misuse | OutOfMemory {
  if size < 0 { fail Misuse.bad_size(size) }
  if size > @capacity - @bytes_in_use + replacing { fail OutOfMemory { size, capacity: @capacity } }
}

// Numbers a call that's valid and fits, and refuses it if that choice is awkward.
fn Allocator.request(edit self, call: Call, size: Size) fails OutOfMemory {
  @calls.push(call)
  if @plan.refuses(@calls.size) { fail OutOfMemory.refusal(size) }
}

// Keeps the first bytes of a block that's about to give up its address, if a test asked for that.
fn Allocator.leave_leftovers(edit self, address: Address) fails Misuse {
  if edit @leftovers is some(leftovers) {
    leftovers[address] = copy @space.bytes(address, min(@space.size_of(address), max_leftovers))
  }
}

fn Allocator.discard_leftovers(edit self, address: Address) {
  if edit @leftovers is some(leftovers) { _ = leftovers.swap_remove(address) }
}

// The methods below are about the latest call in `calls`. Those that are `inline`, here and in the
// modules that they call, are so for speed, which bench/main.stet measures.

fn Allocator.choice(self, quirk: Quirk) -> Choice { Choice { call: @calls.size, quirk } }

inline fn Allocator.chooses(self, quirk: Quirk) -> Bool { @plan.is_awkward(@choice(quirk)) }

fn Allocator.new_block(self, size: Size, alignment: Alignment) -> Block {
  Block(List.filled(size, u8(0)), alignment, origin: @calls.size)
}

// Resizes a block, and gives it a new address.
inline fn Allocator.move(edit self, address: Address, old_size: Size, size: Size) -> Address
    fails Misuse {
  proved require @has_room(size, old_size)
  proved require @block_at(address) is some(block) and block.contents.size == old_size

  // What a block leaves behind is what it held before its size changed.
  @leave_leftovers(address)
  @set_size(address, old_size, size)
  new_address = @change_address(address)
  @fill_placed(new_address, from: old_size, to: size)
  new_address
}

// Shortens a block, or lengthens it with zeros.
inline fn Allocator.set_size(edit self, address: Address, old_size: Size, size: Size) fails Misuse {
  proved require @has_room(size, old_size)
  proved require @block_at(address) is some(block) and block.contents.size == old_size
  claim succeeds and @space.agrees_except_at(old @space, address)
  claim (old self).block_at(address) is some(before)
    and @block_at(address) is some(after)
    and after.contents.size == size
    and keeps(before, after)
    and every at in old_size..size { after.contents[at] == 0 }
  claim @bytes_in_use == old @bytes_in_use - old_size + size

  @bytes_in_use += size - old_size
  @space.set_size(address, size, in_use: @bytes_in_use)
}

fn Allocator.change_address(edit self, address: Address) -> Address fails Misuse {
  proved require @block_at(address) is not none
  claim succeeds and result > 0 and @block_at(result) == (old self).block_at(address)
  claim succeeds and @block_at(result) is some(block) and result % block.alignment == 0
  claim succeeds and (old self).block_at(result) is none and @block_at(address) is none
  claim succeeds
    and @block_at(result) is some(block)
    and @is_placed_as_chosen(old self, result, block.alignment)
  claim succeeds and every other: Address {
    other == address or other == result or @block_at(other) == (old self).block_at(other)
  }

  claim @bytes_in_use == old @bytes_in_use and @space.remembers(old @space)
  claim succeeds and @vacated == (old self).vacated_apart_from(result) + [address]

  // The old address is offered for reuse only afterward, or the block wouldn't move.
  block = @space.remove(address, :moved(@calls.size))
  @bytes_in_use -= block.contents.size
  new_address = @place(block)
  @vacated.push(address)
  new_address
}

// Finds an address for a block.
fn Allocator.place(edit self, take block: Block) -> Address {
  require block.contents.size <= @capacity - @bytes_in_use
  claim result % (old block).alignment == 0
  claim @is_placed_as_chosen(old self, result, (old block).alignment)
  claim @vacated == (old self).vacated_apart_from(result)

  if @vacated.last() is some(address)
      and address % block.alignment == 0
      and @chooses(:immediate_reuse) {
    @vacated.pop()
    @bytes_in_use += block.contents.size
    @space.reuse(address, block)
    return address
  }

  direction: Direction = if @chooses(:falling_address) { :down } else { :up }
  offset = @offset(block.alignment)
  @bytes_in_use += block.contents.size
  spec alignment = block.alignment
  address = @space.add(direction, offset, block)
  proof offset_sets_alignment(address, offset, alignment)
  address
}

// Offsets differ from call to call, since a caller may hash the low bits of its addresses.
fn Allocator.offset(self, alignment: Alignment) -> Offset {
  claim result % alignment == 0
  claim if @chose(:minimal_alignment) { result % (2 * alignment) != 0 } else { result % 64 == 0 }

  if @chooses(:minimal_alignment) {
    var rng = @plan.details(@choice(:minimal_alignment))
    odd = 2 * rng.below(offset_limit / (2 * alignment)) + 1
    return odd * alignment
  }

  unit = max(alignment, normal_alignment)
  @calls.size % (offset_limit / unit) * unit
}

// Fills the new bytes of a block that has just taken this address, and uses up the leftovers there.
// Those only ever replace junk, and keep their offsets, so the ones before `from` are lost.
fn Allocator.fill_placed(edit self, address: Address, from: Size, to: Size) fails Misuse {
  proved require @block_at(address) is some(block) and block.contents.size == to
  claim never panics

  @dirty(address, from, to)
  if edit @leftovers is some(leftovers) and leftovers.swap_remove(address) is some(left) {
    end = min(left.size, to)
    if from < end and @chooses(:dirty_contents) {
      @space.bytes(address + from, end - from).copy_from(left[from..end])
    }
  }
}

// Fills a block's new bytes with junk, unless that choice is normal.
inline fn Allocator.dirty(edit self, address: Address, from: Size, to: Size) fails Misuse {
  if from >= to or not @chooses(:dirty_contents) { return }
  var rng = @plan.details(@choice(:dirty_contents))
  edit added = @space.bytes(address + from, to - from)
  fill_with_junk(edit added, edit rng, set_bit: @plan.seed.floor_mod(8))
}

// No byte is left zero, so that code which expects a zero never gets one by luck. The bit that
// ensures this has to differ from seed to seed, or code that needs it to be set would always pass.
fn fill_with_junk(edit bytes: [u8], edit rng: random.Rng, set_bit: Int) {
  require 0 <= set_bit < 8
  claim every byte in bytes { byte != 0 }

  mask = u64(0x0101_0101_0101_0101) << set_bit
  whole_words = bytes.size / 8
  for i in 0..whole_words { bytes.store_le64(i * 8, rng.next() | mask) }

  for i in whole_words * 8..bytes.size { bytes[i] = u8.wrap(rng.next() | mask) }
}

// The definitions below are only for claims.

// The live block that starts at this address.
spec fn Allocator.block_at(self, address: Address) -> Block? { @space.block_at(address) }

spec fn Allocator.has_room(self, size: Int, replaced: Int) -> Bool {
  size >= 0 and @bytes_in_use - replaced + size <= @capacity
}

spec fn Allocator.can_allocate(self, size: Int, alignment: Int) -> Bool {
  alignment.is_power_of_two() and alignment <= 1 << 29 and @has_room(size, 0)
}

// Whether this has the earlier allocator's blocks, and one more of this size and alignment.
spec fn Allocator.has_added(
  self,
  earlier: Allocator,
  address: Address,
  size: Int,
  alignment: Int,
) -> Bool {
  address > 0
    and address % alignment == 0
    and earlier.block_at(address) is none
    and @block_at(address) is some(block)
    and block.contents.size == size
    and block.alignment == alignment
    and block.origin == @calls.size
    and @space.agrees_except_at(earlier.space, address)
    and @bytes_in_use == earlier.bytes_in_use + size
    and @vacated == earlier.vacated_apart_from(address)
}

// The addresses that are still on offer for reuse once a block has been put at this one.
spec fn Allocator.vacated_apart_from(self, taken: Address) -> [Address] {
  if @vacated.last() == taken { @vacated[..@vacated.size - 1] } else { @vacated }
}

spec fn Allocator.is_unused(self, capacity: Capacity) -> Bool {
  @capacity == capacity
    and @calls.is_empty()
    and not @keeps_leftovers()
    and every address: Address { not @space.has_used(address) }
}

// Whether this is unused, and will be awkward at just these choices, with this seed's details.
internal spec fn Allocator.is_new_with(
  self,
  seed: Int,
  choices: [Choice],
  capacity: Capacity,
) -> Bool {
  @is_unused(capacity)
    and @plan.seed == seed
    and every choice: Choice { @plan.is_awkward(choice) == choices.has(choice) }
}

// Whether this has the earlier allocator's choices and capacity, and has numbered one more call.
spec fn Allocator.has_listed(self, earlier: Allocator, call: Call) -> Bool {
  @calls == earlier.calls + [call]
    and identical(@plan, earlier.plan)
    and @capacity == earlier.capacity
}

// Whether this is the earlier allocator with one more call listed, and no other change.
spec fn Allocator.has_only_listed(self, earlier: Allocator, call: Call) -> Bool {
  @calls == earlier.calls + [call] and identical(self, Allocator { ..earlier, calls: @calls })
}

// Whether the next call is to be refused, if it's a request.
spec fn Allocator.will_refuse(self) -> Bool { @refuses(@calls.size + 1) }

internal spec fn Allocator.refuses(self, call: Size) -> Bool {
  @plan.is_awkward(Choice { call, quirk: :refusal })
}

internal spec fn Allocator.never_refuses(self) -> Bool {
  every call: Size { not @refuses(call) }
}

internal spec fn Allocator.refuses_only(self, refused_call: Size?) -> Bool {
  every call: Size {
    if @refuses(call) { call == refused_call }
  }
}

// Whether a quirk was to be awkward at the latest call.
spec fn Allocator.chose(self, quirk: Quirk) -> Bool {
  @plan.is_awkward(Choice { call: @calls.size, quirk })
}

// Whether the bytes that the latest call added to a block are these leftovers and then junk, or
// else all zero.
spec fn Allocator.is_filled_as_chosen(self, address: Address, from: Size, left: [u8]) -> Bool {
  @block_at(address) is some(block) and every at in from..block.contents.size {
    if @chose(:dirty_contents) and at < left.size {
      block.contents[at] == left[at]
    } else {
      (block.contents[at] != 0) == @chose(:dirty_contents)
    }
  }
}

spec fn Allocator.keeps_leftovers(self) -> Bool { @leftovers is not none }

spec fn Allocator.leftovers_at(self, address: Address) -> [u8] { left_at(@leftovers, address) }

spec fn left_at(leftovers: Map<Address, List<u8>>?, address: Address) -> [u8] {
  if leftovers is some(kept) and kept.get(address) is some(left) { left } else { [] }
}

// Whether this has the earlier allocator's leftovers, less those at an address that a block has
// taken since, and with those of a block that has given one up, if they're being kept.
spec fn Allocator.has_tracked_leftovers(self, earlier: Allocator) -> Bool {
  @keeps_leftovers() == earlier.keeps_leftovers() and every address: Address {
    @leftovers_at(address) == match (earlier.block_at(address), @block_at(address)) {
      (some(gone), none) if @keeps_leftovers() => gone.contents.first_items(64)
      (none, some(_)) => []
      else => earlier.leftovers_at(address)
    }
  }
}

// Whether the latest call put a block where its choices say.
spec fn Allocator.is_placed_as_chosen(
  self,
  earlier: Allocator,
  address: Address,
  alignment: Int,
) -> Bool {
  if @chose(:immediate_reuse) and earlier.vacated.last() is some(last) and last % alignment == 0 {
    return address == last
  }

  earlier.space.is_beyond(address, if @chose(:falling_address) { :down } else { :up })
    and if @chose(:minimal_alignment) { address % (2 * alignment) != 0 } else { address % 64 == 0 }
}

// Whether this is the earlier allocator with these bytes at this address, and no other change.
spec fn Allocator.has_written(self, earlier: Allocator, address: Address, bytes: [u8]) -> Bool {
  identical(self, Allocator { ..earlier, space: @space })
    and @space.remembers(earlier.space)
    and every start: Address {
      at = address - start
      if earlier.block_at(start) is some(before) and is_inside(at, bytes.size, before) {
        @block_at(start) is some(after)
          and after.alignment == before.alignment
          and after.origin == before.origin
          and after.contents == before.contents[..at] + bytes + before.contents[at + bytes.size..]
      } else {
        @block_at(start) == earlier.block_at(start)
      }
    }
}

// A number's eight bytes in two's complement, with the lowest first.
spec fn bytes_of(value: Int) -> [u8] { u64.wrap(value).le_bytes() }

// Any range of a live block can be read, and has that block's bytes.
pub proof fn reads_own_bytes(heap: Allocator, start: Address, at: Size, size: Size) {
  claim if heap.block_at(start) is some(block) and at + size <= block.contents.size {
    heap.bytes(start + at, size) returns bytes and bytes == block.contents[at..at + size]
  }
}

// No other range can be read or changed.
pub proof fn other_ranges_are_breaches(heap: Allocator, address: Address, size: Int) {
  claim if heap.bytes(address, size) returns _ { heap.space.holds(address, size) }
}
