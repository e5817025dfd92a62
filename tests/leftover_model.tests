// A plain model of leftovers, which takes its addresses and junk from a heap that keeps none.
import awkward { Address, Allocator, Choice, Options, OutOfMemory, Quirk, check }
import random
import ./model { Step, capacity, follow, long_walk }

data Block { address: Address, bytes: List<u8> }

// `left` is none until the test has asked for leftovers.
data Model { blocks: List<Block> = [], left: List<Block>? = none }

// Takes the steps on two copies of a heap, one of which is asked for leftovers partway through.
fn compare(start: Allocator, steps: [Step], asks_at: Int) {
  var plain = copy start, heap = copy start, model = Model {}
  for index, step in steps {
    if index == asks_at { model.left = [] }
    if index >= asks_at { heap.keep_leftovers() }

    address = take_step(edit plain, model.blocks, step)
    expect take_step(edit heap, model.blocks, step) == address
    expect heap.calls == plain.calls and heap.bytes_in_use == plain.bytes_in_use

    if address is some(given) { model.update(step, given, plain) }
    for block in model.blocks {
      expect heap.bytes(block.address, block.bytes.size) == block.bytes
    }
  }
}

// Returns the address of the block that the step was about, or none if it did nothing.
fn take_step(edit heap: Allocator, blocks: [Block], step: Step) -> Address? {
  {
    match step {
      :allocate(size, power) => heap.allocate(size, 1 << power)
      :allocate_zeroed(size, power) => heap.allocate_zeroed(size, 1 << power)
      :resize(pick, size) => heap.resize(blocks[try picked(blocks, pick)].address, size)
      :write(pick, at, byte) => {
        block = blocks[try picked(blocks, pick)]
        if block.bytes.is_empty() { return none }
        heap.write(block.address + Int(at) % block.bytes.size, [byte])
        block.address
      }
      :free(pick) => {
        address = blocks[try picked(blocks, pick)].address
        heap.free(address)
        address
      }
    }
  } catch OutOfMemory(_) {
    return none
  }
}

fn picked(blocks: [Block], pick: u8) -> Int? {
  if blocks.is_empty() { none } else { Int(pick) % blocks.size }
}

fn Model.update(edit self, step: Step, address: Address, plain: Allocator) {
  match step {
    :allocate(size, _) | :allocate_zeroed(size, _) =>
      @blocks.push(filled(address, [], plain.bytes(address, size), @left_at(address)))
    :resize(pick, size) => {
      before = @blocks.remove(Int(pick) % @blocks.size)
      has_moved = address != before.address
      left = if has_moved { @left_at(address) } else { List<u8>() }
      @blocks.push(filled(address, before.bytes, plain.bytes(address, size), left))
      if has_moved { @give_up(before) }
    }
    :write(pick, at, byte) => {
      edit block = @blocks[Int(pick) % @blocks.size]
      block.bytes[Int(at) % block.bytes.size] = byte
    }
    :free(pick) => @give_up(@blocks.remove(Int(pick) % @blocks.size))
  }
}

fn Model.give_up(edit self, block: Block) {
  if edit @left is some(left) {
    left.push(Block { ..block, bytes: block.bytes.first_items(64) })
  }
}

// Returns what the last block at this address left there.
fn Model.left_at(self, address: Address) -> List<u8> {
  left = @left else return []
  last = left.last_where(block => block.address == address) else return []
  last.bytes
}

// A block keeps its own bytes. A new one that's zero without leftovers was meant to be, since junk
// never is.
fn filled(address: Address, own: [u8], without: [u8], left: [u8]) -> Block {
  bytes = List.filled_by(without.size, at => {
    if at < own.size { return own[at] }
    if at < left.size and without[at] != 0 { left[at] } else { without[at] }
  })

  Block { address, bytes }
}

// Returns a long walk whose blocks have sizes on both sides of 64.
fn wide_walk(seed: Int) -> List<Step> {
  long_walk(seed).map(step => match step {
    :allocate(size, power) => Step.allocate(size + size / 2, power / 2)
    :resize(pick, size) => Step.resize(pick, size + size / 2)
    else => step
  })
}

test "leftovers agree with the model, and change no address, call or total" (
  seed: Int,
  steps: List<Step>,
  asks_at: u8,
) {
  compare(Allocator(seed, capacity), steps, asks_at % 4)
}

test "they agree on a long walk" {
  seed = each(0..16)
  compare(Allocator(seed, capacity), wide_walk(seed), asks_at: each(0, 50))
}

test "they agree for any mix of choices, even with refusals" (seed: Int) {
  var rng = random.new(seed)
  choices = List
    .filled_by(100, call => Quirk.all.map(quirk => Choice { call, quirk }))
    .flat_map(
      at_call => at_call.filter(c => rng.below(8) < if c.quirk == :refusal { 1 } else { 5 })
    )
  compare(Allocator.with_choices(seed, choices, capacity), wide_walk(seed)[..100], asks_at: 0)
}

test "code that keeps to the contract passes with leftovers" (seed: Int) {
  steps = wide_walk(seed)
  expect check(
    (edit heap) => {
      heap.keep_leftovers()
      _ = follow(edit heap, steps[..60])
    },
    Options { seeds: [0, seed], capacity },
  ) == :passed
}
