import sim

fn holding(contents: [u8]) -> Block { Block(contents, alignment: 1, origin: 0) }

test "a new block goes above or below all the earlier ones" (places: List<(Direction, Offset)>) {
  var space = Space.new(), earlier = List<Address>()
  for (direction, offset) in places {
    address = space.add(direction, offset, holding([1]))
    expect earlier.all(other => if direction == :up { address > other } else { address < other })
    earlier.push(address)
  }
}

test "bytes are read and written in place, and only inside their block" {
  var space = Space.new()
  block = space.add(each(Direction.all), each(0, offset_limit - 1), holding([1, 2, 3]))
  space.bytes(block + 1, 2).fill(9)
  expect space.bytes(block, 3) == [1, 9, 9]
  expect space.bytes(block + 3, 0).is_empty()

  expect space.bytes(block - 1, 1) fails :out_of_bounds(_, 1)
  expect space.bytes(block + 1, 3) fails :out_of_bounds(_, 3)
  expect space.bytes(block + 4, 0) fails :out_of_bounds(_, 0)
  expect space.bytes(block, Int.max_value()) fails :out_of_bounds(_, _)
  expect space.bytes(block, -1) fails :bad_size(-1)
}

test "a wild address is a breach, even in the mirror image of a block's slot" {
  var space = Space.new()
  block = space.add(:up, 0, holding([1]))
  if each(false, true) { _ = space.remove(block, :freed(2)) }

  wild = each(0, -1, Int.min_value(), Int.max_value(), block - slot_size, block - 2 * slot_size)
  expect space.bytes(wild, 1) fails :out_of_bounds(_, 1)
  expect space.size_of(wild) fails :not_a_block(_)
}

test "a block is removed once, by its first address" {
  var space = Space.new()
  block = space.add(:down, 8, holding([1, 2]))
  expect space.remove(block + 1, :freed(2)) fails :not_a_block(_)
  expect space.remove(block, :freed(2)) == holding([1, 2])
  expect space.remove(block, :freed(3)) fails :stale(_, :freed(2))
  expect space.bytes(block + 1, 1) fails :stale(_, :freed(2))
}

type Power = Int where 0 <= it <= 14

// A list gets new memory whenever it's copied, so that counts the work. Sizes are drawn near the
// powers of two, where a list runs out of room or gives it back.
test "resizing takes work in proportion to the bytes that it adds and drops" (
  steps: List<(Power, i8, i8)>,
) {
  var space = Space.new(), changed = 0
  block = space.add(:up, 0, holding([]))
  allocated = sim.bytes_allocated(() => {
    for (power, first, second) in steps {
      for i in 0..40 {
        size = max(0, (1 << power) + Int(if i % 2 == 0 { first } else { second }))
        changed += (size - space.size_of(block)).abs()
        space.set_size(block, size, in_use: size)
      }
    }
  })

  expect allocated <= 16 * changed
}

test "a block knows its room from the start, and when another block takes what's spare" {
  var space = Space.new()
  block = space.add(:up, 0, holding([1; 800]))
  expect space.slots[0].block.room == 800

  space.set_size(block, 801, in_use: 801)
  expect space.slots[0].block.room == 900

  _ = space.add(:up, 0, holding([]))
  space.give_back_others_room(1)
  expect space.slots[0].block.room == 801
}

fn message(misuse: Misuse) -> Text { "{misuse}" }

test message {
  :bad_size(-1)          => "the size -1 is negative"
  :bad_alignment(3)      => "the alignment 3 isn't a power of two up to 2^29"
  :not_a_block(-1)       => "no block starts at 0xffffffffffffffff"
  :out_of_bounds(0, 8)   => "no block holds the 8 bytes at 0x0"
  :stale(255, :freed(2)) => "0xff was used after call 2 freed its block"
  :stale(255, :moved(3)) => "0xff was used after call 3 moved its block"
}
