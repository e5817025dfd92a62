// README.md promises five runs with a finding's choices, and five without each one.
import awkward { Allocator, Verdict, check, ensure }
import sim
import ./helpers { FakeJournal, Journal, is_fresh_block_dirty }
import ./verdicts { is_exposed, junk_at, overrun_of, small_memory }

with Journal = FakeJournal {}

// Fails if both blocks are dirty, except that the runs numbered in `flukes` do the opposite.
fn needs_a_clean_block(edit heap: Allocator, flukes: [Int]) {
  dirt: List<Bool?> = [is_fresh_block_dirty(edit heap), is_fresh_block_dirty(edit heap)]
  is_fluke = flukes.has(Journal.record(dirt))
  ensure((dirt == [true, true]) == is_fluke, "no clean block")
}

// Both blocks are dirty in five runs, then just the second, and then just the first.
fn confirming_runs() -> List<List<Bool?>> {
  sets: List<List<Bool?>> = [[true, true], [false, true], [true, false]]
  sets.flat_map(dirt => List.filled(5, dirt))
}

test "a check ends with five runs of the finding, and five without each choice" {
  expect check((edit heap) => needs_a_clean_block(edit heap, [])) is :exposed(_)

  runs = Journal.runs
  expect runs.last_items(15) == confirming_runs()
}

test "there's no finding if any one of those runs disagrees" {
  expect check((edit heap) => needs_a_clean_block(edit heap, [])) is :exposed(_)

  // The second check takes the same course as the first, up to its fluke.
  fluke = 2 * Journal.runs.size - each(0..15)
  expect check((edit heap) => needs_a_clean_block(edit heap, [fluke]))
    == :unrepeatable("no clean block")
}

test "there's no finding if all five runs of one set disagree with the search" {
  expect check((edit heap) => needs_a_clean_block(edit heap, [])) is :exposed(_)

  last = 2 * Journal.runs.size - each(0, 5, 10)
  flukes = List.filled_by(5, i => last - i)
  expect check((edit heap) => needs_a_clean_block(edit heap, flukes))
    == :unrepeatable("no clean block")
}

// Goes over its limit on memory just when `needs_a_clean_block` fails.
fn check_overrun(flukes: [Int]) -> Verdict {
  check(
    (edit heap) => needs_a_clean_block(edit heap, flukes) catch _ { _ = heap.allocate(8 << 20) },
    small_memory,
  )
}

test "an overrun's choices get the same runs, and none of those may disagree" {
  sim.allow_panics(100)
  expect check_overrun([]) is :over_limit(_)
  expect Journal.runs.last_items(15) == confirming_runs()

  fluke = 2 * Journal.runs.size - each(0..15)
  expect check_overrun([fluke]) == :unrepeatable("the work ran out of memory")
}

// Fails with its run's number if its block is dirty, and goes over its limit first in one run.
fn check_numbered(greedy_run: Int?) -> Verdict {
  check((edit heap) => {
    run = Journal.record([])
    if not is_fresh_block_dirty(edit heap) { return }
    if run == greedy_run { _ = heap.allocate(8 << 20) }
    ensure(false, "run {run}")
  }, small_memory)
}

test "a finding has the failure of the first of its five runs" {
  sim.allow_panics(1)
  expect is_exposed(check_numbered(greedy_run: each(none, 13)), "run 12", [junk_at(1)])
  expect Journal.runs.size == 21
}

test "the first of the five runs makes the verdict an overrun" {
  sim.allow_panics(1)
  overrun = overrun_of(check_numbered(greedy_run: 12))
  expect overrun.failure == "the work ran out of memory" and overrun.choices() == [junk_at(1)]
}
