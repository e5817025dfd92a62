// Finds which of a failing run's choices matter, by returning the others to normal.
//
// A choice is known here only by its position, and a run only by whether it fails. A run that
// panics can't say which choices it met, so the search doesn't ask.

// No run gets this far, so a failure that hasn't come back by here isn't going to.
const last_position = 1 << 48

// Returns rising positions whose choices make the test fail, while it passes without any one of
// them. Returns none if it can't make the test fail.
//
// `fails_with(end, kept)` runs the test with the seed's choices before `end` and those in `kept`.
// Finding k choices among n takes about k * log2(n) runs.
pub fn isolate<E>(fails_with: fn(Int, [Int]) -> Bool fails E) -> List<Int>? fails E {
  var end = 16
  while not fails_with(end, []) {
    if end >= last_position { return none }
    end *= 2
  }

  // The test fails with (end, kept) throughout. Each pass finds the last choice that it needs.
  var kept = List<Int>()
  while end > 0 and not fails_with(0, kept) {
    var passing_end = 0
    while end - passing_end > 1 {
      middle = passing_end + (end - passing_end) / 2
      if fails_with(middle, kept) { end = middle } else { passing_end = middle }
    }

    end -= 1
    kept.insert(0, end)
  }

  drop_unneeded(kept, fewer => fails_with(0, fewer))
}

// One choice can hide or reveal the effect of another, so dropping one may free any of the rest.
// This goes on until none can be dropped.
fn drop_unneeded<E>(take kept: List<Int>, fails_with: fn([Int]) -> Bool fails E) -> List<Int>
    fails E {
  loop {
    size_before = kept.size
    for index in reverse 0..size_before {
      fewer = without(kept, index)
      if fails_with(fewer) { kept = fewer }
    }

    if kept.size == size_before { return kept }
  }
}

pub fn without(positions: [Int], index: Size) -> List<Int> {
  require index < positions.size

  positions[..index] + positions[index + 1..]
}
