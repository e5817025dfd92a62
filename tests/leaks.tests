// A block that's left live after a refusal.
import awkward { Address, Allocator, Options, OutOfMemory, Verdict, check }
import ./helpers { check_generically }
import ./verdicts { finding_of, is_exposed, junk_at, refusal_at, refusing }

// Returns the lines of a report, without those that give an assumption.
fn report(verdict: Verdict) -> List<Text> {
  "{verdict}".lines().filter(line => not line.contains("assumes")).map(line => copy line.trim())
}

type Reaction = pass_on | clean_up_and_pass_on | finish

fn allocates_two(edit heap: Allocator, reaction: Reaction) {
  first = heap.allocate(0)
  second = heap.allocate(16) catch OutOfMemory(refusal) {
    if reaction == :clean_up_and_pass_on { heap.free(first) }
    if reaction == :finish { return }
    fail refusal
  }

  heap.free(first)
  heap.free(second)
}

test "a block that's left live after a refusal is a finding, even if it's empty" {
  reaction = each(Reaction.pass_on, :finish)
  expect "{check((edit heap) => allocates_two(edit heap, reaction), refusing)}" == """
    fails with seed 0: the block from call 1 is never freed
      call 2, allocate(16, alignment: 8), refused a request that fit
        refusal: the code assumes that a request is never refused
    """
}

test "a test may free its blocks and pass a refusal on, even through a generic helper" {
  expect check((edit heap) => allocates_two(edit heap, :clean_up_and_pass_on), refusing) == :passed
  expect check_generically((edit heap) => allocates_two(edit heap, :clean_up_and_pass_on), refusing)
    == :passed
}

fn insist(edit heap: Allocator, size: Int) -> Address {
  heap.allocate(size) catch OutOfMemory(_) { heap.allocate(size) }
}

test "a test may retry a refused request" {
  expect check((edit heap) => {
    for block in [insist(edit heap, 0), insist(edit heap, 16)] { heap.free(block) }
  }, refusing) == :passed
}

test "no leaks are judged in a test that never frees anything" {
  expect check((edit heap) => { _ = [heap.allocate(0), heap.allocate(16)] }, refusing) == :passed
}

test "no leaks are judged on any heap, if the test leaves a block live on just one" {
  // Seed 0 dirties every block. Like the normal heap, seed 1 leaves the first one clean.
  var mixed = Allocator(1)
  expect mixed.load(mixed.allocate(8)) == 0

  (leaks_if_dirty, seeds) = each((false, [0, 0]), (true, [0, 1]), (true, [1, 0]))
  expect check(
    (edit heap) => {
      block = heap.allocate(8)
      allocates_two(edit heap, :pass_on)
      if (heap.load(block) != 0) != leaks_if_dirty { heap.free(block) }
    },
    Options { ..refusing, seeds },
  ) == :passed
}

fn grows_and_shrinks(edit heap: Allocator) {
  block = heap.allocate(8)
  grown = heap.resize(block, 16) catch OutOfMemory(refusal) {
    heap.free(block)
    fail refusal
  }

  heap.free(heap.resize(grown, 4))
}

test "a shrink can be refused too" {
  expect report(check(grows_and_shrinks, refusing)) == [
    "fails with seed 0: the block from call 1 is never freed",
    "call 3, resize(from 16 to 4), refused a request that fit",
  ]
}

test "a request that only junk leads to is refused too" {
  verdict = check((edit heap) => {
    block = heap.allocate(8)
    if heap.load(block) != 0 { heap.free(heap.allocate(24)) }
    heap.free(block)
  }, refusing)

  expect report(verdict) == [
    "fails with seed 0: the block from call 1 is never freed",
    "call 1, allocate(8, alignment: 8), filled the new bytes with junk",
    "call 2, allocate(24, alignment: 8), refused a request that fit",
  ]
}

// If its last request is refused, it leaks three blocks, but only after both a reuse and a move.
fn leaks_after_a_move(edit heap: Allocator) {
  (spare, older, newer) = (insist(edit heap, 8), insist(edit heap, 8), insist(edit heap, 8))
  heap.free(spare)
  newest = insist(edit heap, 8)
  moved = heap.resize(older, 16) catch OutOfMemory(_) { older }
  last = heap.allocate(8) catch OutOfMemory(_) {
    if moved != older and newest == spare { return }
    heap.allocate(8)
  }

  for block in [moved, newer, newest, last] { heap.free(block) }
}

test "a leak names the call that allocated the oldest block, though it moved and another came first" {
  expect report(check(leaks_after_a_move, refusing)) == [
    "fails with seed 0: the block from call 2 is never freed",
    "call 5, allocate(8, alignment: 8), reused the address that was last given up",
    "call 6, resize(from 8 to 16), moved a block that had room to grow",
    "call 7, allocate(8, alignment: 8), refused a request that fit",
  ]
}

test "a leak in a run with nothing refused isn't blamed while a failure is narrowed down" {
  // It leaks if just the first block is dirty, and a refusal of the second leads to that too.
  verdict = check(
    (edit heap) => {
      first = heap.allocate(8)
      second: Address? = heap.allocate(8) catch OutOfMemory(_) { none }
      is_second_dirty = second is some(block) and heap.load(block) != 0
      if second is some(block) { heap.free(block) }
      if heap.load(first) == 0 or is_second_dirty { heap.free(first) }
    },
    Options { ..refusing, seeds: [0] },
  )

  expect finding_of(verdict).choices() == [junk_at(1), refusal_at(2)]
}

// Leaks if it's refused. Otherwise it goes on with a heap of its own, which refuses one call.
fn swaps_its_heap(edit heap: Allocator, refused_call: Size) {
  allocates_two(edit heap, :pass_on)
  heap = Allocator.with_choices(0, [refusal_at(refused_call)])
  block = insist(edit heap, 8)
  heap.free(heap.resize(block, 16) catch OutOfMemory(_) { block })
}

test "no leaks are judged if a heap of the test's own making refuses a new block" {
  expect check((edit heap) => swaps_its_heap(edit heap, refused_call: 1), refusing) == :passed

  resize_or_free = each(2, 3)
  verdict = check((edit heap) => swaps_its_heap(edit heap, resize_or_free), refusing)
  expect is_exposed(verdict, "the block from call 1 is never freed", [refusal_at(2)])
}
