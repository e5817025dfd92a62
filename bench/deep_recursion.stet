// Tries correct code that needs a deep stack, which a limit on memory also bounds.
// test/deep_recursion.sh builds and runs it.
import awkward { Address, Allocator, Choice, check }
import /tests/verdicts { ensure_exposed, ensure_overruns, ensure_passes, with_memory }

// allow(may-not-terminate): the depth counts down to 0.
fn visit(edit heap: Allocator, block: Address, depth: Int) {
  if depth == 0 { return }
  visit(edit heap, block, depth - 1)
  heap.store(block, depth)
}

fn recurses_if_moved(edit heap: Allocator) {
  block = heap.allocate(8)
  grown = heap.resize(block, 16)
  if grown != block { visit(edit heap, grown, 1_000_000) }
  heap.free(grown)
}

fn main() {
  ensure_passes(check(recurses_if_moved), "deep recursion with the default options")

  move = Choice { call: 2, quirk: :move_on_growth }
  tight = check(recurses_if_moved, with_memory(4 << 20))
  ensure_overruns(tight, "the work ran out of memory", [move])

  // Here the stack runs out first, and its StopReport is just like any other panic's. README.md
  // gives this exception, which can go if a later Stet tells them apart.
  ensure_exposed(check(recurses_if_moved, with_memory(16 << 20)), "the work panicked", [move])
}
