// Tries a habit that fills the default capacity bit by bit.
import awkward { Allocator, check, ensure }

const too_many_runs = 100

shared type Counter { runs: Int = 0 }

fn Counter.count(edit self) -> Int {
  @runs += 1
  @runs
}

shared port Runs = Counter { count }

// Frees each buffer only if a flag that it never set is zero.
fn pins(edit heap: Allocator) {
  for _ in 0..2000 {
    buffer = heap.allocate(1 << 20)
    if heap.load(buffer) == 0 { heap.free(buffer) }
  }
}

fn main() {
  with Runs = Counter {} {
    // A full search would take hours, so the test stops failing if it gets too many runs.
    verdict = check((edit heap) => if Runs.count() < too_many_runs { pins(edit heap) })
    ensure(Runs.count() <= too_many_runs, "the check took {too_many_runs} runs or more")

    expected = """
      goes over a limit with seed 0: a block of 1048576 bytes doesn't fit in the capacity of 1073741824
        the code may be running away, or the limit may be too tight
      """
    ensure("{verdict}" == expected, "expected an overrun with no choices, but the test {verdict}")
  }
}
