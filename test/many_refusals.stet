// Tries refusals in a built program: a thousand on each heap, and a real limit on time.
import awkward { Address, Allocator, Options, OutOfMemory, check, ensure }
import /tests/verdicts {
  ensure_exposed, ensure_overruns, ensure_passes, refusal_at, refusing, timed,
}

// After a refusal, it frees its blocks, but forgets the latest if it has `forgets_at` of them.
fn allocates_a_thousand(edit heap: Allocator, forgets_at: Size?) {
  var blocks = List<Address>()
  for _ in 0..1000 {
    block = heap.allocate(16) catch OutOfMemory(refusal) {
      if blocks.size == forgets_at { _ = blocks.pop() }
      for held in blocks { heap.free(held) }
      fail refusal
    }

    blocks.push(block)
  }

  for block in blocks { heap.free(block) }
}

fn spins_if_refused(edit heap: Allocator) {
  heap.free(heap.allocate(8))
  block = heap.allocate(8) catch OutOfMemory(_) {
    loop {}
  }

  heap.free(block)
}

fn main() {
  start = Clock.monotonic()
  careful = check((edit heap) => allocates_a_thousand(edit heap, forgets_at: none), refusing)
  took = Clock.monotonic() - start
  ensure_passes(careful, "code that copes with each refusal")
  ensure(took < 10s, "a thousand refusals on each heap took {took}")

  forgetful = check((edit heap) => allocates_a_thousand(edit heap, forgets_at: 999), refusing)
  ensure_exposed(forgetful, "the block from call 999 is never freed", [refusal_at(1000)])

  spinning = check(spins_if_refused, Options { ..timed, refusals: 2 })
  ensure_overruns(spinning, "the work used up its CPU time", [refusal_at(3)])
}
