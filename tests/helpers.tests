// Helpers that several subjects' tests share. Those that scripts use too are in verdicts.stet.
import awkward { Allocator, Options, OutOfMemory, Verdict, check }

// Hides the type of a test's failure from `check`, as a user's own helper might.
pub fn check_generically<E: Shown>(
  subject: concurrent fn(edit Allocator) fails E,
  options: Options,
) -> Verdict {
  check(subject, options)
}

pub fn is_fresh_block_dirty(edit heap: Allocator) -> Bool { heap.load(heap.allocate(8)) != 0 }

// Returns whether a new block was dirty, or none if it was refused. It takes two calls unless it
// is.
pub fn probe(edit heap: Allocator) -> Bool? {
  block = heap.allocate(8) catch OutOfMemory(_) { return none }
  is_dirty = heap.load(block) != 0
  heap.free(block)
  is_dirty
}

// Makes one more request if its first block is dirty.
pub fn probes_by_junk(edit heap: Allocator) -> List<Bool?> {
  first = probe(edit heap)
  [first] + List.filled_by(if first == true { 2 } else { 1 }, _ => probe(edit heap))
}

// Allocates a block and frees it, twice. It calls `react` if the second request fails.
pub fn asks_twice<E>(edit heap: Allocator, react: fn(edit Allocator) fails E) {
  heap.free(heap.allocate(8))
  second = heap.allocate(16) catch OutOfMemory(_) { return react(edit heap) }
  heap.free(second)
}

// Lets the runs of a check count themselves, and say what each of their blocks was like, in the
// form that `probe` gives.
pub port Journal {
  // Returns the run's number, from 1.
  record(probes: [Bool?]) -> Int
}

pub shared type FakeJournal { pub runs: List<List<Bool?>> = [] }

pub FakeJournal is Journal {
  fn record(edit self, probes: [Bool?]) -> Int {
    @runs.push(probes)
    @runs.size
  }
}
