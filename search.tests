fn is_awkward(rank: Int, end: Int, kept: [Int]) -> Bool { rank < end or kept.has(rank) }

// A test that depends on four choices is a table with a bit for each set of them.
fn table_fails(outcomes: Int, end: Int, kept: [Int]) -> Bool {
  var set = 0
  for rank in 0..4 {
    if is_awkward(rank, end, kept) { set += 1 << rank }
  }

  (outcomes >> set) % 2 == 1
}

test "for every test of four choices, the result fails, and passes without any one choice" {
  // The top bit says that the test fails when all four are awkward.
  for outcomes in 1 << 15..1 << 16 {
    outcome = isolate((end, listed) => table_fails(outcomes, end, listed))
    :found(kept) = outcome else panic("nothing found")
    expect table_fails(outcomes, 0, kept) and kept.is_sorted()
    for dropped in kept {
      expect not table_fails(outcomes, 0, kept.filter(rank => rank != dropped))
    }
  }
}

test "it finds exactly the choices that a failure needs" (ranks: List<u32>) {
  needed = Set.of(ranks.map(rank => Int(rank))).keys().sorted()
  expect isolate((end, kept) => needed.all(rank => is_awkward(rank, end, kept))) == :found(needed)
}

test "it stops just when a failure needs more choices than it may find" {
  (count, max_choices) = (each(0..6), each(0..6))
  needed = List.filled_by(count, i => 100 * i + 7)
  expect isolate(max_choices, (end, kept) => needed.all(rank => is_awkward(rank, end, kept)))
    == if count <= max_choices { Outcome.found(needed) } else { :too_many }
}

test "one choice in a million takes a few dozen runs" {
  var runs = 0
  found = isolate((end, kept) => {
    runs += 1
    is_awkward(999_999, end, kept)
  })

  expect found is :found([999_999])
  expect runs <= 40
}

test "of several choices that each break the test, it finds the earliest" {
  found = isolate((end, kept) => [70, 12, 400].any(rank => is_awkward(rank, end, kept)))
  expect found is :found([12])
}

test "it gives up on a test that no longer fails" {
  expect isolate((_, _) => false) is :unrepeatable
}

test "it ends even if the test's results are random" {
  for _ in 0..200 {
    outcome = isolate((_, _) => Random.below(2) == 0)
    expect outcome is :unrepeatable or (outcome is :found(kept) and kept.is_sorted())
  }
}

// That's enough to finish looking for one choice, or to try twice to drop each of 50.
test "the search ends within 100 runs of the test's last failure" (failing_runs: Set<u8>) {
  last_failure = Int(failing_runs.keys().max() else 0)
  var runs = 0
  _ = isolate((_, _) => {
    runs += 1
    expect runs <= last_failure + 100
    failing_runs.any(run => Int(run) == runs)
  })
}

test "a test that fails on every nth run can't keep the search going" {
  for period in 2..100 {
    for first in 0..period {
      var runs = 0
      _ = isolate((_, _) => {
        runs += 1
        expect runs <= 1000
        runs % period == first
      })
    }
  }
}
