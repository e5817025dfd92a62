// Tries correct code that fills the capacity with blocks that it has resized.
import awkward { Address, Allocator, Options, check, ensure }
import tasks

// Takes each of `count` blocks through these sizes, and then frees them all.
fn resizes_each(edit heap: Allocator, count: Size, sizes: [Size]) {
  var blocks = List<Address>()
  for _ in 0..count {
    var block = heap.allocate(sizes[0])
    for size in sizes[1..] { block = heap.resize(block, size) }
    blocks.push(block)
  }

  for block in blocks { heap.free(block) }
}

fn ensure_passes(count: Size, sizes: [Size], options: Options) {
  verdict = check((edit heap) => resizes_each(edit heap, count, sizes), options)
  ensure(verdict == :passed, "with {count} blocks of sizes {sizes}, a correct test {verdict}")
}

fn main() {
  trimmed: List<Size> = [1 << 20, (1 << 20) + 4096, 600_000]
  ensure_passes(130, trimmed, Options { limits: tasks.Limits { memory: 256 << 20 } })
  ensure_passes(1700, trimmed, Options {})
  ensure_passes(3579, [600_000, 600_001], Options { capacity: 1 << 31 })
}
