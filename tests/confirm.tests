// README.md promises five runs with a finding's choices, and five without each one.
import awkward { Allocator, Options, check, ensure }
import sim
import tasks

// Which of its two blocks a run found dirty.
type Dirt = both | first | second | neither

port Journal {
  // Returns the run's number, from 1.
  record(dirt: Dirt) -> Int
}

shared type FakeJournal { runs: List<Dirt> = [] }

FakeJournal is Journal {
  fn record(edit self, dirt: Dirt) -> Int {
    @runs.push(dirt)
    @runs.size
  }
}

with Journal = FakeJournal {}

// Fails if both blocks are dirty, except that the runs numbered in `flukes` do the opposite.
fn needs_a_clean_block(edit heap: Allocator, flukes: [Int]) {
  dirt: Dirt = match (heap.load(heap.allocate(8)), heap.load(heap.allocate(8))) {
    (0, 0) => :neither
    (_, 0) => :first
    (0, _) => :second
    else => :both
  }

  is_fluke = flukes.has(Journal.record(dirt))
  ensure((dirt == :both) == is_fluke, "no clean block")
}

test "a check ends with five runs of the finding, and five without each choice" {
  expect check((edit heap) => needs_a_clean_block(edit heap, [])) is :exposed(_)

  runs = Journal.runs
  expect runs.last_items(15) == [Dirt.both, :second, :first].flat_map(dirt => List.filled(5, dirt))
}

test "there's no finding if any one of those runs disagrees" {
  expect check((edit heap) => needs_a_clean_block(edit heap, [])) is :exposed(_)

  // The second check takes the same course as the first, up to its fluke.
  fluke = 2 * Journal.runs.size - each(0..15)
  expect check((edit heap) => needs_a_clean_block(edit heap, [fluke]))
    == :unrepeatable("no clean block")
}

test "there's no finding if all five runs of one set disagree with the search" {
  expect check((edit heap) => needs_a_clean_block(edit heap, [])) is :exposed(_)

  last = 2 * Journal.runs.size - each(0, 5, 10)
  flukes = List.filled_by(5, i => last - i)
  expect check((edit heap) => needs_a_clean_block(edit heap, flukes))
    == :unrepeatable("no clean block")
}

// Goes over its limit on memory just when `needs_a_clean_block` fails.
fn check_overrun(flukes: [Int]) -> awkward.Verdict {
  check(
    (edit heap) => needs_a_clean_block(edit heap, flukes) catch _ { _ = heap.allocate(8 << 20) },
    Options { limits: tasks.Limits { memory: 1 << 20 } },
  )
}

test "an overrun's choices get the same runs, and none of those may disagree" {
  sim.allow_panics(100)
  expect check_overrun([]) is :over_limit(_)
  expect Journal.runs.last_items(15)
    == [Dirt.both, :second, :first].flat_map(dirt => List.filled(5, dirt))

  fluke = 2 * Journal.runs.size - each(0..15)
  expect check_overrun([fluke]) == :unrepeatable("the work ran out of memory")
}
