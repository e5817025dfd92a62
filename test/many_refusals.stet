// Tries refusals in a built program: a thousand on each heap, and a real limit on time.
import awkward { Address, Allocator, Choice, Options, OutOfMemory, check, ensure }
import tasks

const refusing = Options { refusals: 1000 }

// After a refusal, it frees its blocks, but forgets the latest if it has `forgets_at` of them.
fn allocates_a_thousand(edit heap: Allocator, forgets_at: Size?) {
  var blocks = List<Address>()
  for _ in 0..1000 {
    block = heap.allocate(16) catch OutOfMemory(refusal) {
      if blocks.size == forgets_at { _ = blocks.pop() }
      for held in blocks { heap.free(held) }
      fail refusal
    }

    blocks.push(block)
  }

  for block in blocks { heap.free(block) }
}

fn spins_if_refused(edit heap: Allocator) {
  heap.free(heap.allocate(8))
  block = heap.allocate(8) catch OutOfMemory(_) {
    loop {}
  }

  heap.free(block)
}

fn main() {
  start = Clock.monotonic()
  careful = check((edit heap) => allocates_a_thousand(edit heap, forgets_at: none), refusing)
  took = Clock.monotonic() - start
  ensure(careful == :passed, "a correct test {careful}")
  ensure(took < 10s, "a thousand refusals on each heap took {took}")

  forgetful = check((edit heap) => allocates_a_thousand(edit heap, forgets_at: 999), refusing)
  ensure(
    forgetful is :exposed(finding)
      and finding.failure == "the block from call 999 is never freed"
      and finding.choices() == [Choice { call: 1000, quirk: :refusal }],
    "expected a leak after a refusal at call 1000, but the test {forgetful}",
  )

  timed = Options { refusals: 2, limits: tasks.Limits { cpu: :total(200ms) } }
  spinning = check(spins_if_refused, timed)
  ensure(
    spinning is :over_limit(overrun) and overrun.choices() == [Choice { call: 3, quirk: :refusal }],
    "expected a refusal at call 3 to use up the time, but the test {spinning}",
  )
}
