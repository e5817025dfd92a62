// Tries correct code that needs a deep stack, which a limit on memory also bounds.
// test/deep_recursion.sh builds and runs it.
import awkward { Address, Allocator, Choice, Options, Verdict, check, ensure }
import tasks

// allow(may-not-terminate): the depth counts down to 0.
fn visit(edit heap: Allocator, block: Address, depth: Int) {
  if depth == 0 { return }
  visit(edit heap, block, depth - 1)
  heap.store(block, depth)
}

fn recurses_if_moved(edit heap: Allocator) {
  block = heap.allocate(8)
  grown = heap.resize(block, 16)
  if grown != block { visit(edit heap, grown, 1_000_000) }
  heap.free(grown)
}

fn check_with_memory(bytes: Int) -> Verdict {
  check(recurses_if_moved, Options { limits: tasks.Limits { memory: bytes } })
}

fn main() {
  roomy = check(recurses_if_moved)
  ensure(roomy == :passed, "with the default options, a correct test {roomy}")

  move = Choice { call: 2, quirk: :move_on_growth }
  tight = check_with_memory(4 << 20)
  ensure(
    tight is :over_limit(overrun) and overrun.choices() == [move],
    "expected a move at call 2 to use up 4 MiB, but the test {tight}",
  )

  // Here the stack runs out first, and its StopReport is just like any other panic's. README.md
  // gives this exception, which can go if a later Stet tells them apart.
  middling = check_with_memory(16 << 20)
  ensure(
    middling is :exposed(finding)
      and finding.failure == "the work panicked"
      and finding.choices() == [move],
    "expected an ordinary panic under 16 MiB, but the test {middling}",
  )
}
