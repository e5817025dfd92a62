// What a check does when it's asked to refuse requests.
import awkward { Allocator, Misuse, Options, OutOfMemory, Verdict, check, ensure }
import runtime
import sim
import ./helpers { FakeJournal, Journal, asks_twice, check_generically, probe, probes_by_junk }
import ./verdicts { finding_of, is_exposed, junk_at, refusal_at, refusing }

fn writes_through_null(edit heap: Allocator) {
  first = heap.allocate(8)
  second = heap.allocate(8) catch OutOfMemory(_) { 0 }
  heap.store(second, 1)
  heap.free(first)
  heap.free(second)
}

test "a check refuses no more requests than it's asked to, and none by default" {
  expect check(writes_through_null) == :passed
  expect check(writes_through_null, Options { refusals: each(0, 1) }) == :passed
}

test "a write through null is traced to its refusal" {
  verdict = check(writes_through_null, Options { refusals: each(2, 1000, Int.max_value()) })
  expect "{verdict}" == """
    fails with seed 0: no block holds the 8 bytes at 0x0
      call 2, allocate(8, alignment: 8), refused a request that fit
        refusal: the code assumes that a request is never refused
    """
}

test "a finding on the normal heap has the first seed, and its replay has the refusal" {
  verdict = check(writes_through_null, Options { refusals: 2, seeds: [5, 3] })
  expect "{verdict}" == """
    fails with seed 5: no block holds the 8 bytes at 0x0
      call 2, allocate(8, alignment: 8), refused a request that fit
        refusal: the code assumes that a request is never refused
    """

  var replayed = finding_of(verdict).replay()
  expect writes_through_null(edit replayed) fails :out_of_bounds(0, 8)
}

test "a habit that needs no refusal is reported first" {
  verdict = check((edit heap) => {
    writes_through_null(edit heap)
    ensure(heap.load(heap.allocate(8)) == 0, "not zero")
  }, refusing)

  expect is_exposed(verdict, "not zero", [junk_at(5)])
}

test "a panic after a refusal is a finding, and a free doesn't count as a request" {
  sim.allow_panics(100)
  verdict = check(
    (edit heap) => asks_twice(edit heap, (edit _heap) => panic("no memory")),
    Options { refusals: 2 },
  )

  expect is_exposed(verdict, "the work panicked", [refusal_at(3)])
}

test "an abort after a refusal is a finding, even with the refusal's words" {
  sim.allow_panics(100)
  verdict = check(
    (edit heap) => asks_twice(edit heap, (edit _heap) => {
      runtime.abort_task(:permanent("a request for 16 bytes was refused"))
    }),
    refusing,
  )

  expect finding_of(verdict).choices() == [refusal_at(3)]
}

test "a real lack of capacity after a refusal is a finding" {
  options = Options { ..refusing, capacity: 16 }
  verdict =
    check((edit heap) => asks_twice(edit heap, (edit same) => { _ = same.allocate(17) }), options)
  expect is_exposed(verdict, "a block of 17 bytes doesn't fit in the capacity of 16", [
    refusal_at(3),
  ])
}

fn check_giving_up_with(words: Str) -> Verdict {
  check((edit heap) => asks_twice(edit heap, (edit _heap) => ensure(false, words)), refusing)
}

test "a failure of the test's own passes a refusal on only if it has exactly its words" {
  expect check_giving_up_with("a request for 16 bytes was refused") == :passed

  words = each("a request for 8 bytes was refused", "a request for 16 bytes was refused.", "no")
  expect is_exposed(check_giving_up_with(words), words, [refusal_at(3)])
}

test "a refusal's words are an ordinary failure if nothing was refused" {
  words = "a request for 8 bytes was refused"
  expect check((edit _heap) => ensure(false, words), refusing) == :fails_anyway(words)

  verdict = check((edit heap) => ensure(heap.load(heap.allocate(8)) == 0, words), refusing)
  expect is_exposed(verdict, words, [junk_at(1)])
}

// If there's no room for the child, it frees whichever child the node already has.
fn links_a_child(edit heap: Allocator, is_zeroed: Bool) {
  node = if is_zeroed { heap.allocate_zeroed(8) } else { heap.allocate(8) }
  child = heap.allocate(8) catch OutOfMemory(refusal) {
    if heap.load(node) != 0 { heap.free(heap.load(node)) }
    heap.free(node)
    fail refusal
  }

  heap.store(node, child)
  heap.free(child)
  heap.free(node)
}

test "a finding can have both junk and a refusal" {
  verdict = check((edit heap) => links_a_child(edit heap, is_zeroed: false), refusing)
  finding = finding_of(verdict)
  expect finding.seed == 0 and finding.choices() == [junk_at(1), refusal_at(2)]

  var replayed = finding.replay()
  expect links_a_child(edit replayed, is_zeroed: false) fails Misuse.not_a_block(_)
  expect check((edit heap) => links_a_child(edit heap, is_zeroed: true), refusing) == :passed
}

test "a refusal is listed in the order of its call" {
  verdict = check((edit heap) => {
    probes = List.filled_by(3, _ => probe(edit heap))
    ensure(probes != [true, none, true], "all three")
  }, refusing)

  expect is_exposed(verdict, "all three", [junk_at(1), refusal_at(3), junk_at(4)])
}

test "a refusal that the failure doesn't need is dropped" {
  verdict = check(
    (edit heap) => {
      (first, second) = (probe(edit heap), probe(edit heap))
      ensure(first != true or second == true, "only the first is dirty")
    },
    Options { ..refusing, seeds: [0] },
  )

  expect is_exposed(verdict, "only the first is dirty", [junk_at(1)])
}

test "the normal heap comes before the seeds, whichever has the earlier request" {
  verdict = check((edit heap) => {
    probes = List.filled_by(3, _ => probe(edit heap))
    ensure(probes != [true, none, true] and probes[2] is not none, "refused")
  }, refusing)

  expect is_exposed(verdict, "refused", [refusal_at(5)])
}

test "each heap's own requests are refused in order, one in each run"
    with Journal = FakeJournal {} {
  options = Options { ..refusing, seeds: [0] }
  expect check((edit heap) => { _ = Journal.record(probes_by_junk(edit heap)) }, options) == :passed
  expect Journal.runs == [
    [false, false],
    [true, true, true],
    [none, false],
    [false, none],
    [none, true],
    [true, none, true],
    [true, true, none],
  ]
}

test "every seed gets its refusals, and the first that fails is reported" {
  // Only some seeds leave one block clean and the next one dirty, and 0 isn't one of them.
  seeds = List.filled_by(16, i => (16 - i) % 16)
  first_seed = seeds.first_where(seed => {
    var heap = Allocator(seed)
    List.filled_by(2, _ => probe(edit heap)) == [false, true]
  })

  verdict = check(
    (edit heap) => {
      ensure(List.filled_by(3, _ => probe(edit heap)) != [false, true, none], "mixed")
    },
    Options { ..refusing, seeds },
  )

  expect finding_of(verdict).seed == first_seed and first_seed != seeds[0]
  expect is_exposed(verdict, "mixed", [junk_at(3), refusal_at(5)])
}

// How a test lets another heap get its refusal. Each of these keeps to the contract.
type Copying = scratch_first | write_back | roll_back

fn works_on_a_copy(edit heap: Allocator, copying: Copying) {
  var other = copy heap
  match copying {
    :scratch_first => {
      other.free(other.allocate(24))
      heap.free(heap.allocate(8))
    }
    :write_back => {
      other.free(other.allocate(1))
      heap = other
    }
    :roll_back => heap.free(heap.allocate(8)) catch failure {
      heap = other
      fail failure
    }
  }
}

test "a test may pass on a refusal that only a copy of its heap got" {
  copying = each(Copying.all)
  expect check((edit heap) => works_on_a_copy(edit heap, copying), refusing) == :passed
  expect check_generically((edit heap) => works_on_a_copy(edit heap, copying), refusing) == :passed
}

fn works_on_a_pool(edit heap: Allocator, size: Size) {
  var own = copy heap
  own.free(own.allocate(size))
  heap = own
}

test "a test may pass on a copy's refusal of a large block too" {
  size = each(0, 1, 999, 1000, 4096, 1_048_576)
  expect check_generically((edit heap) => works_on_a_pool(edit heap, size), refusing) == :passed
}

fn check_pool_failing_with(words: Str) -> Verdict {
  check_generically((edit heap) => {
    works_on_a_pool(edit heap, 4096) catch OutOfMemory(_) { ensure(false, words) }
  }, refusing)
}

test "a test may fail with the words of a copy's large refusal, but not reword them" {
  expect check_pool_failing_with("a request for 4,096 bytes was refused") == :passed

  words = each(
    "no room for 4,096 bytes",
    "a request for 4096 bytes was refused",
    "a request for 40,96 bytes was refused",
  )
  expect is_exposed(check_pool_failing_with(words), words, [refusal_at(1)])
}

type RequestSize = Int where 0 <= it <= 1 << 31

// The block is only asked for in a run that refuses it, so it can be of any size.
test "a test may pass on a refusal of any size, from either heap, as it is or by its words" (
  size: RequestSize,
  is_on_copy: Bool,
  is_by_words: Bool,
) {
  verdict = check_generically(
    (edit heap) => {
      var other = copy heap, scout = copy heap
      if probe(edit scout) is not none { return heap.free(heap.allocate(8)) }

      edit asked = if is_on_copy { other } else { heap }
      _ = asked.allocate(size) catch OutOfMemory(refusal) {
        if is_by_words { return ensure(false, "{refusal}") }
        fail refusal
      }
    },
    Options { ..refusing, capacity: 1 << 31 },
  )

  expect verdict == :passed
}

test "a test may get over its own heap's refusal, and pass on a copy's" {
  expect check((edit heap) => {
    var other = copy heap
    _ = probe(edit heap)
    other.free(other.allocate(24))
  }, refusing) == :passed
}

test "other failures after a copy's refusal are findings" {
  words =
    each("no memory", "a request for 1 bytes was refused", "a request for -2 bytes was refused")
  verdict = check((edit heap) => {
    var other = copy heap
    ensure(probe(edit other) is not none, words)
    _ = probe(edit heap)
  }, refusing)

  expect is_exposed(verdict, words, [refusal_at(1)])
}

test "a refusal from a heap of the test's own making is an ordinary failure" {
  verdict = check(
    (edit _heap) => {
      var other = Allocator.with_choices(0, [refusal_at(1)])
      _ = other.allocate(8)
    },
    Options { refusals: each(0, 1000) },
  )

  expect verdict == :fails_anyway("a request for 8 bytes was refused")
}

fn frees_null(edit heap: Allocator, skips_null: Bool) {
  first = heap.allocate(8)
  second = heap.allocate(16) catch OutOfMemory(_) { 0 }
  if second != 0 or not skips_null { heap.free(second) }
  heap.free(first)
}

test "a free of null is traced to its refusal" {
  expect check((edit heap) => frees_null(edit heap, skips_null: false)) == :passed

  verdict = check((edit heap) => frees_null(edit heap, skips_null: false), refusing)
  expect is_exposed(verdict, "no block starts at 0x0", [refusal_at(2)])
  expect check((edit heap) => frees_null(edit heap, skips_null: true), refusing) == :passed
}

fn retries_once(edit heap: Allocator) {
  block = heap.allocate(8) catch OutOfMemory(_) {
    heap.allocate(8) catch OutOfMemory(_) { 0 }
  }

  heap.store(block, 1)
  heap.free(block)
}

test "a check misses what only a second refusal breaks, but a heap can be given both" {
  expect check(retries_once, refusing) == :passed

  var heap = Allocator.with_choices(0, [refusal_at(1), refusal_at(2)])
  expect retries_once(edit heap) fails Misuse.out_of_bounds(0, 8)
  expect heap.calls.size == 2 and heap.bytes_in_use == 0
}
