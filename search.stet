// Finds which of a failing run's choices matter, by returning the others to normal.
//
// A choice is known here only by its rank, and a run only by whether it fails. A run that
// panics can't say which choices it met, so the search doesn't ask.

// No run gets this far, so a failure that hasn't come back by here isn't going to.
const last_rank = 1 << 48

pub type Outcome =
  // Rising ranks whose choices make the test fail, while it passes without any one of them.
  | found(List<Int>)
  // The search came to need more choices than it was allowed.
  | too_many
  // It couldn't make the test fail, or fail again with the same choices.
  | unrepeatable

// `fails_with(end, kept)` runs the test with the seed's choices before `end` and those in `kept`.
// Finding k choices among n takes about k * log2(n) runs.
pub fn isolate<E>(max_choices: Size? = none, fails_with: fn(Int, [Int]) -> Bool fails E) -> Outcome
    fails E {
  claim if succeeds and result is :found(kept) { was_seen_to_fail(0, kept) and needs_each(kept) }
  claim if succeeds and result is :found(kept) and max_choices is some(most) { kept.size <= most }
  claim if succeeds and result is :found(kept) { are_ranks(kept) }
  claim if succeeds and result is :too_many {
    max_choices is some(most) and was_seen_to_need_more_than(most)
  }

  claim if succeeds and result is :unrepeatable {
    (attempt(last_rank) called and attempt never returned true) or was_seen_to_differ()
  }

  var end = 16
  while not attempt(end, [], fails_with) {
    invariant end.is_power_of_two() and end <= last_rank and attempt never returned true

    if end >= last_rank { return :unrepeatable }
    end *= 2
  }

  // Each pass finds the last choice that the test needs.
  var kept = List<Int>()
  while end > 0 and not attempt(0, kept, fails_with) {
    invariant end >= 0 and was_seen_to_fail(end, kept) and are_ranks(kept)

    // After a chance failure, every earlier choice would seem needed, and each would take a pass.
    if not kept.is_empty() and not attempt(end, kept, fails_with) { return :unrepeatable }
    if kept.size == max_choices { return :too_many }

    var passing_end = 0
    while end - passing_end > 1 {
      invariant 0 <= passing_end < end and was_seen_to_fail(end, kept)

      middle = passing_end + (end - passing_end) / 2
      if attempt(middle, kept, fails_with) { end = middle } else { passing_end = middle }
    }

    end -= 1
    kept.insert(0, end)
  }

  :found(drop_unneeded(kept, fails_with))
}

// One choice can hide or reveal the effect of another, so dropping one may free any of the rest.
// This goes on until none can be dropped.
fn drop_unneeded<E>(take kept: List<Int>, fails_with: fn(Int, [Int]) -> Bool fails E) -> List<Int>
    fails E {
  claim if succeeds {
    needs_each(result) and (result == old kept or was_seen_to_fail(0, result))
  }

  claim if succeeds { result.size <= (old kept).size }
  claim if succeeds and are_ranks(old kept) { are_ranks(result) }

  loop {
    size_before = kept.size
    for index in reverse 0..size_before {
      fewer = without(kept, index)
      if attempt(0, fewer, fails_with) { kept = fewer }
    }

    if kept.size == size_before { return kept }
  }
}

// Every run goes through this, since a claim can't name the calls of a parameter.
fn attempt<E>(end: Int, kept: [Int], fails_with: fn(Int, [Int]) -> Bool fails E) -> Bool fails E {
  fails_with(end, kept)
}

pub fn without<T: Copy>(items: [T], index: Size) -> List<T> {
  require index < items.size

  items[..index] + items[index + 1..]
}

spec fn are_ranks(numbers: [Int]) -> Bool {
  every number in numbers { number >= 0 }
}

// Whether a run failed with just these choices, whichever of them it listed.
spec fn was_seen_to_fail(end: Int, kept: [Int]) -> Bool {
  any attempt(run_end, run_kept) returned true {
    every rank: Size {
      (rank < run_end or run_kept.has(rank)) == (rank < end or kept.has(rank))
    }
  }
}

// Whether one run passed, and another failed, with the same choices.
spec fn was_seen_to_differ() -> Bool {
  any attempt(end, kept) returned false { was_seen_to_fail(end, kept) }
}

// Whether the test passed with this many choices, and failed once earlier ones were added to them.
spec fn was_seen_to_need_more_than(count: Size) -> Bool {
  any attempt(end, kept) returned false {
    end == 0 and kept.size == count and any later_end: Int { was_seen_to_fail(later_end, kept) }
  }
}

spec fn needs_each(kept: [Int]) -> Bool {
  every index in 0..kept.size { attempt(0, kept.without(index)) returned false }
}
