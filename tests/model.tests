// A plain model of the contract in README.md. It's also a caller that relies on nothing else.
import awkward { Address, Allocator, Choice, OutOfMemory }
import random

// Small enough that generated steps often run out of room.
pub const capacity = 400

pub type Power = Int where 0 <= it <= 12

// A `pick` chooses one of the live blocks.
pub type Step =
  | allocate(size: u8, power: Power)
  | allocate_zeroed(size: u8, power: Power)
  | resize(pick: u8, size: u8)
  | write(pick: u8, at: u8, byte: u8)
  | free(pick: u8)

// Generated lists are short, so this makes a long one.
pub fn long_walk(seed: Int) -> List<Step> {
  var rng = random.new(seed)
  List.filled_by(300, _ => {
    (pick, size) = (u8(rng.below(256)), u8(rng.below(60)))
    match rng.below(7) {
      0 => Step.allocate(size, rng.below(7))
      1 => Step.allocate_zeroed(size, rng.below(7))
      2 | 3 => Step.resize(pick, size)
      4 => Step.write(pick, size, pick)
      else => Step.free(pick)
    }
  })
}

// A byte is none while the contract lets it be anything.
data Block { address: Address, alignment: Int, bytes: List<u8?> }

// All that a caller can see of a block.
pub data Sighting { address: Address, bytes: List<u8> }

pub fn refused_calls(choices: [Choice]) -> List<Size> {
  choices.filter(choice => choice.quirk == :refusal).map(choice => choice.call)
}

// Takes the steps, expects the contract to hold after each, and returns all that it saw.
// `refused` has the numbers of the calls that the heap is to refuse, if they're requests.
pub fn follow(edit heap: Allocator, steps: [Step], refused: [Size] = []) -> List<Sighting> {
  var blocks = List<Block>(), seen = List<Sighting>()
  for step in steps {
    wanted = bytes_after(blocks, step)
    number = heap.calls.size + 1
    is_refused = wanted <= capacity and is_request(blocks, step) and refused.has(number)
    var has_failed = false
    take_step(edit heap, edit blocks, step) catch OutOfMemory(_) { has_failed = true }
    expect has_failed == (wanted > capacity or is_refused)
    expect has_failed or heap.bytes_in_use == wanted
    if has_failed {
      expect heap.calls.size == if is_refused { number } else { number - 1 }
    }

    expect heap.bytes_in_use == total(blocks) and total(blocks) <= capacity

    for i, block in blocks {
      expect block.address > 0 and block.address % block.alignment == 0
      expect blocks[..i].all(other => ends_before(block, other) or ends_before(other, block))

      bytes = copy heap.bytes(block.address, block.bytes.size)
      for at, known in block.bytes { expect known is none or known == bytes[at] }
      seen.push(Sighting { address: block.address, bytes })
    }
  }

  seen
}

fn take_step(edit heap: Allocator, edit blocks: List<Block>, step: Step) {
  match step {
    :allocate(size, power) => {
      address = heap.allocate(size, 1 << power)
      blocks.push(Block { address, alignment: 1 << power, bytes: List<u8?>.filled(size, none) })
    }
    :allocate_zeroed(size, power) => {
      address = heap.allocate_zeroed(size, 1 << power)
      blocks.push(Block { address, alignment: 1 << power, bytes: List<u8?>.filled(size, 0) })
    }
    :resize(pick, size) => if picked(blocks, pick) is some(i) {
      blocks[i].address = heap.resize(blocks[i].address, size)
      blocks[i].bytes.truncate(size)
      blocks[i].bytes.grow_to(size, none)
    }
    :write(pick, at, byte) => if picked(blocks, pick) is some(i) and blocks[i].bytes.size > 0 {
      offset = Int(at) % blocks[i].bytes.size
      heap.write(blocks[i].address + offset, [byte])
      blocks[i].bytes[offset] = byte
    }
    :free(pick) => if picked(blocks, pick) is some(i) { heap.free(blocks.remove(i).address) }
  }
}

fn is_request(blocks: [Block], step: Step) -> Bool {
  match step {
    :allocate(_, _) | :allocate_zeroed(_, _) => true
    :resize(_, _) => not blocks.is_empty()
    :write(_, _, _) | :free(_) => false
  }
}

// Returns the bytes that would be in use if the step succeeded.
fn bytes_after(blocks: [Block], step: Step) -> Int {
  total(blocks) + match step {
    :allocate(size, _) | :allocate_zeroed(size, _) => Int(size)
    :resize(pick, size) => picked(blocks, pick).map(i => Int(size) - blocks[i].bytes.size) else 0
    :free(pick) => picked(blocks, pick).map(i => 0 - blocks[i].bytes.size) else 0
    :write(_, _, _) => 0
  }
}

fn total(blocks: [Block]) -> Int { blocks.sum(block => block.bytes.size) }

// Even the address just past a block's end isn't in another block.
fn ends_before(a: Block, b: Block) -> Bool { a.address + a.bytes.size < b.address }

fn picked(blocks: [Block], pick: u8) -> Int? {
  if blocks.is_empty() { none } else { Int(pick) % blocks.size }
}
