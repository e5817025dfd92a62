// How much real memory a heap and its blocks take, which README.md bounds.
import awkward { Allocator, Choice, Options, OutOfMemory, check }
import sim
import tasks
import ./verdicts { refusal_at, small_memory, with_memory }

type Kibibytes = Int where 1 <= it <= 64
type Sizes = List<(Kibibytes, i8)> where 1 <= it.size <= 6

const block_count = 32

// Takes each block through the same sizes, and keeps it at the last.
fn resizes_each(edit heap: Allocator, sizes: [Int]) {
  for _ in 0..block_count {
    var block = heap.allocate(sizes[0])
    for size in sizes[1..] { block = heap.resize(block, size) }
  }
}

test "however blocks are resized, a byte takes 4/3 at most, apart from one block's copy" (
  drawn: Sizes,
) {
  sizes = drawn.map(((kibibytes, nudge)) => (kibibytes << 10) + Int(nudge))
  largest = sizes.max() else 0
  most_in_use = (block_count - 1) * sizes[sizes.size - 1] + largest
  records = block_count * (200 + 100 * sizes.size)
  limits = tasks.Limits { memory: most_in_use * 4 / 3 + largest + records }
  expect check((edit heap) => resizes_each(edit heap, sizes), Options { seeds: [0], limits })
    == :passed
}

test "a block that's freed or shrunk stops counting toward a memory limit" {
  is_freed = each(false, true)
  expect check((edit heap) => {
    for _ in 0..32 {
      block = heap.allocate_zeroed(1 << 18)
      if is_freed { heap.free(block) } else { _ = heap.resize(block, 8) }
    }
  }, small_memory) == :passed
}

test "a block that's shrunk a little at a time stops counting toward a memory limit too" {
  expect check((edit heap) => {
    for _ in 0..32 {
      var block = heap.allocate_zeroed(1 << 18)
      for kib in reverse 1..256 by 4 { block = heap.resize(block, kib << 10) }
    }
  }, small_memory) == :passed
}

test "a large block's leftovers don't hold on to its memory" {
  options = with_memory(16 << 20)
  expect check((edit heap) => {
    heap.keep_leftovers()
    for _ in 0..100 { heap.free(heap.allocate(1 << 20)) }
  }, options) == :passed
}

test "a refused request doesn't take the memory that it asked for" {
  var heap = Allocator.with_choices(0, [refusal_at(1)])
  allocated = sim.bytes_allocated(() => {
    expect heap.allocate(1 << 20) fails OutOfMemory { capacity: none, .. }
  })

  expect allocated < 1 << 10
}

test "a block that loses and regains a byte at a power of two isn't copied each time" {
  size = 1 << 16
  var heap = Allocator.normal()
  block = heap.allocate(size)
  allocated = sim.bytes_allocated(() => {
    for _ in 0..100 { _ = heap.resize(heap.resize(block, size - 1), size) }
  })

  expect allocated < 5 * size
}

fn bytes_to_copy(heap: Allocator) -> Int {
  sim.bytes_allocated(() => {
    var own_heap = copy heap
    _ = own_heap.allocate(8) catch OutOfMemory { size: 8, capacity: none } { return }
  })
}

test "a run's copy of a heap takes the same memory, however many choices are listed" (
  choices: List<Choice>,
) {
  // A refused request makes no block, so it takes less.
  is_refused = choices.has(refusal_at(1))
  plain = if is_refused { Allocator.with_choices(0, [refusal_at(1)]) } else { Allocator(0) }
  expect bytes_to_copy(Allocator.with_choices(0, choices)) == bytes_to_copy(plain)
}
