// How much real memory the blocks take, which README.md bounds.
import awkward { Allocator, Options, check }
import tasks

type Kibibytes = Int where 1 <= it <= 64
type Sizes = List<(Kibibytes, i8)> where 1 <= it.size <= 6

const block_count = 32

// Takes each block through the same sizes, and keeps it at the last.
fn resizes_each(edit heap: Allocator, sizes: [Int]) {
  for _ in 0..block_count {
    var block = heap.allocate(sizes[0])
    for size in sizes[1..] { block = heap.resize(block, size) }
  }
}

test "however blocks are resized, a byte takes 4/3 at most, apart from one block's copy" (
  drawn: Sizes,
) {
  sizes = drawn.map(((kibibytes, nudge)) => (kibibytes << 10) + Int(nudge))
  largest = sizes.max() else 0
  most_in_use = (block_count - 1) * sizes[sizes.size - 1] + largest
  records = block_count * (200 + 100 * sizes.size)
  limits = tasks.Limits { memory: most_in_use * 4 / 3 + largest + records }
  expect check((edit heap) => resizes_each(edit heap, sizes), Options { seeds: [0], limits })
    == :passed
}
