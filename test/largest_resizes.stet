// Tries resizes with the largest capacity full, where the default limit on memory is tightest.
import awkward { Allocator, Options, check }
import /tests/verdicts { ensure_passes }

const capacity = 1 << 31

// Moves all of one block's bytes to some others, a step at a time, with the capacity full.
fn drains(edit heap: Allocator, size: Size, other_count: Size, step: Size) {
  // The block grows to its size, so it may have spare room from the start.
  var source = heap.resize(heap.allocate_zeroed(size - 1), size)
  share = (capacity - size) / other_count
  var others = List.filled_by(other_count, _ => (heap.allocate_zeroed(share), share))
  for turn in 1..=size / step {
    source = heap.resize(source, size - turn * step)
    edit other = others[turn % other_count]
    other.1 += step
    other.0 = heap.resize(other.0, other.1)
  }
}

fn try_draining(size: Size, other_count: Size, step: Size) {
  options = Options { seeds: [0], capacity }
  verdict = check((edit heap) => drains(edit heap, size, other_count, step), options)
  ensure_passes(verdict, "moving {size} bytes by {step} to {other_count} others")
}

// Shrinks the largest block, fills the capacity again, and then trims just one more byte.
fn trims_the_largest(edit heap: Allocator, first_size: Size) {
  block = heap.resize(heap.allocate_zeroed(capacity), first_size)
  _ = heap.allocate_zeroed(capacity - first_size)
  _ = heap.resize(block, first_size - 1)
}

fn main() {
  for eighths in 4..=8 {
    options = Options { seeds: [0], capacity }
    verdict = check((edit heap) => trims_the_largest(edit heap, capacity / 8 * eighths), options)
    ensure_passes(verdict, "trimming a byte from {eighths}/8 of the largest block")
  }

  try_draining(size: capacity, other_count: 1, step: 1 << 20)
  try_draining(size: 1900 << 20, other_count: 100, step: 1 << 14)
  try_draining(size: 1300 << 20, other_count: 1, step: 1 << 14)
}
