// Tries the limit on memory that a run has by default, at its real size.
import awkward { Allocator, Choice, Options, Verdict, check, ensure }
import tasks

// The records of this many blocks are well past the limit. If that's ever lost, giving up here
// keeps this script from filling the machine.
const too_many_blocks = 1 << 26

// Allocates as many blocks as a count that it never set.
fn trusts_a_count(edit heap: Allocator, frees_each: Bool) {
  for made in 0..(heap.load(heap.allocate(8)) & Int.max_value()) {
    ensure(made < too_many_blocks, "nothing stopped it")
    block = heap.allocate_zeroed(8)
    if frees_each { heap.free(block) }
  }
}

fn doubles_a_block(edit heap: Allocator) {
  var block = heap.allocate(1)
  for power in 1..=30 { block = heap.resize(block, 1 << power) }
}

fn allocates_and_frees(edit heap: Allocator) {
  for _ in 0..5_000_000 { heap.free(heap.allocate(16)) }
}

fn ensure_passes(verdict: Verdict) { ensure(verdict == :passed, "a correct test {verdict}") }

fn ensure_overruns(verdict: Verdict) {
  ensure(
    verdict is :over_limit(overrun)
      and overrun.seed == 0
      and overrun.failure == "the work ran out of memory"
      and overrun.choices() == [Choice { call: 1, quirk: :dirty_contents }],
    "expected junk at call 1 to use up the memory, but the test {verdict}",
  )
}

fn main() {
  ensure_overruns(check((edit heap) => trusts_a_count(edit heap, frees_each: false)))

  timed = Options { limits: tasks.Limits { cpu: :total(60s) } }
  ensure_overruns(check((edit heap) => trusts_a_count(edit heap, frees_each: true), timed))

  small = Options { capacity: 16 << 20 }
  verdict = check((edit heap) => trusts_a_count(edit heap, frees_each: false), small)
  ensure(
    verdict is :exposed(finding)
      and finding.failure == "a block of 8 bytes doesn't fit in the capacity of 16777216"
      and finding.choices() == [Choice { call: 1, quirk: :dirty_contents }],
    "expected junk at call 1 to fill the capacity, but the test {verdict}",
  )

  ensure_passes(check(doubles_a_block))
  ensure_passes(check(allocates_and_frees))
}
