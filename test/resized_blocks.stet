// Tries correct code that fills the capacity with blocks that it has resized.
import awkward { Address, Allocator, Options, check }
import /tests/verdicts { ensure_passes, with_memory }

// Takes each of `count` blocks through these sizes, and then frees them all.
fn resizes_each(edit heap: Allocator, count: Size, sizes: [Size]) {
  var blocks = List<Address>()
  for _ in 0..count {
    var block = heap.allocate(sizes[0])
    for size in sizes[1..] { block = heap.resize(block, size) }
    blocks.push(block)
  }

  for block in blocks { heap.free(block) }
}

fn try_resizing(count: Size, sizes: [Size], options: Options) {
  verdict = check((edit heap) => resizes_each(edit heap, count, sizes), options)
  ensure_passes(verdict, "taking {count} blocks through the sizes {sizes}")
}

fn main() {
  trimmed: List<Size> = [1 << 20, (1 << 20) + 4096, 600_000]
  try_resizing(130, trimmed, with_memory(256 << 20))
  try_resizing(1700, trimmed, Options {})
  try_resizing(3579, [600_000, 600_001], Options { capacity: 1 << 31 })
}
