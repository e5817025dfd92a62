// Tries leftovers at real sizes: from a million blocks, and from the largest one.
import awkward { Allocator, check, ensure }
import /tests/verdicts { ensure_passes, with_memory }

const block_count = 1_000_000

fn recycles_a_million() {
  var heap = Allocator(0)
  heap.keep_leftovers()
  blocks = List.filled_by(block_count, _ => heap.allocate(64))
  for i, block in blocks {
    heap.store(block + 56, i)
    heap.free(block)
  }

  for i in reverse 0..block_count {
    ensure(heap.load(heap.allocate(64) + 56) == i, "block {i} left nothing behind")
  }
}

fn moves_the_largest_block() {
  var heap = Allocator(0, capacity: 1 << 31)
  heap.keep_leftovers()
  block = heap.allocate_zeroed(1 << 31)
  _ = heap.resize(block, 0)
  zeros = heap.bytes(heap.allocate(100), 100).count(byte => byte == 0)
  ensure(zeros == 64, "the largest block left {zeros} bytes behind")
}

fn frees_large_blocks(edit heap: Allocator) {
  heap.keep_leftovers()
  for _ in 0..100 { heap.free(heap.allocate(1 << 20)) }
}

fn main() {
  recycles_a_million()
  moves_the_largest_block()

  ensure_passes(check(frees_large_blocks, with_memory(16 << 20)), "freeing large blocks")
}
