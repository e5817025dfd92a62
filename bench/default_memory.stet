// Tries the limit on memory that a run has by default, at its real size.
// test/default_memory.sh builds and runs it.
import awkward { Allocator, Options, check, ensure }
import tasks
import /tests/verdicts { ensure_exposed, ensure_overruns, ensure_passes, junk_at }

// The records of this many blocks are well past the limit. If that's ever lost, giving up here
// keeps this script from filling the machine.
const too_many_blocks = 1 << 26

// Allocates as many blocks as a count that it never set.
fn trusts_a_count(edit heap: Allocator, frees_each: Bool) {
  for made in 0..(heap.load(heap.allocate(8)) & Int.max_value()) {
    ensure(made < too_many_blocks, "nothing stopped it")
    block = heap.allocate_zeroed(8)
    if frees_each { heap.free(block) }
  }
}

fn doubles_a_block(edit heap: Allocator) {
  var block = heap.allocate(1)
  for power in 1..=30 { block = heap.resize(block, 1 << power) }
}

fn allocates_and_frees(edit heap: Allocator) {
  for _ in 0..5_000_000 { heap.free(heap.allocate(16)) }
}

fn main() {
  hoarding = check((edit heap) => trusts_a_count(edit heap, frees_each: false))
  ensure_overruns(hoarding, "the work ran out of memory", [junk_at(1)])

  with_a_minute = Options { limits: tasks.Limits { cpu: :total(60s) } }
  churning = check((edit heap) => trusts_a_count(edit heap, frees_each: true), with_a_minute)
  ensure_overruns(churning, "the work ran out of memory", [junk_at(1)])

  small = Options { capacity: 16 << 20 }
  full = check((edit heap) => trusts_a_count(edit heap, frees_each: false), small)
  ensure_exposed(full, "a block of 8 bytes doesn't fit in the capacity of 16777216", [junk_at(1)])

  ensure_passes(check(doubles_a_block), "doubling a block")
  ensure_passes(check(allocates_and_frees), "ten million calls")
}
