// What a check does when it's asked to refuse requests.
import awkward { Address, Allocator, Choice, Options, OutOfMemory, Quirk, Verdict, check, ensure }
import runtime
import sim
import tasks

const refusing = Options { refusals: 1000 }

fn refusal_at(call: Size) -> Choice { Choice { call, quirk: :refusal } }

fn is_exposed(verdict: Verdict, failure: Str, choices: [Choice]) -> Bool {
  verdict is :exposed(finding) and finding.failure == failure and finding.choices() == choices
}

fn writes_through_null(edit heap: Allocator) {
  first = heap.allocate(8)
  second = heap.allocate(8) catch OutOfMemory(_) { 0 }
  heap.store(second, 1)
  heap.free(first)
  heap.free(second)
}

test "a check refuses no more requests than it's asked to, and none by default" {
  expect check(writes_through_null) == :passed
  expect check(writes_through_null, Options { refusals: each(0, 1) }) == :passed
}

test "a write through null is traced to its refusal" {
  verdict = check(writes_through_null, Options { refusals: each(2, 1000, Int.max_value()) })
  expect "{verdict}" == """
    fails with seed 0: no block holds the 8 bytes at 0x0
      call 2, allocate(8, alignment: 8), refused a request that fit
        refusal: the code assumes that a request is never refused
    """
}

test "a finding on the normal heap has the first seed, and its replay has the refusal" {
  verdict = check(writes_through_null, Options { refusals: 2, seeds: [5, 3] })
  expect "{verdict}" == """
    fails with seed 5: no block holds the 8 bytes at 0x0
      call 2, allocate(8, alignment: 8), refused a request that fit
        refusal: the code assumes that a request is never refused
    """

  :exposed(finding) = verdict else panic("the verdict was: {verdict}")
  var replayed = finding.replay()
  expect writes_through_null(edit replayed) fails :out_of_bounds(0, 8)
}

test "a habit that needs no refusal is reported first" {
  verdict = check((edit heap) => {
    writes_through_null(edit heap)
    ensure(heap.load(heap.allocate(8)) == 0, "not zero")
  }, refusing)

  expect is_exposed(verdict, "not zero", [Choice { call: 5, quirk: :dirty_contents }])
}

// Allocates a block and frees it, twice. It calls `react` if the second request fails.
fn asks_twice<E>(edit heap: Allocator, react: fn(edit Allocator) fails E) {
  heap.free(heap.allocate(8))
  second = heap.allocate(16) catch OutOfMemory(_) { return react(edit heap) }
  heap.free(second)
}

test "a panic after a refusal is a finding, and a free doesn't count as a request" {
  sim.allow_panics(100)
  verdict = check(
    (edit heap) => asks_twice(edit heap, (edit _heap) => panic("no memory")),
    Options { refusals: 2 },
  )

  expect is_exposed(verdict, "the work panicked", [refusal_at(3)])
}

test "an endless loop after a refusal is an overrun" {
  sim.allow_panics(100)
  options = Options { refusals: 2, limits: tasks.Limits { cpu: :total(200ms) } }
  verdict = check((edit heap) => asks_twice(edit heap, (edit _heap) => loop {}), options)
  expect verdict is :over_limit(overrun) and overrun.choices() == [refusal_at(3)]
  expect not "{verdict}".contains("assumes")
}

test "an abort after a refusal is a finding, even with the refusal's words" {
  sim.allow_panics(100)
  verdict = check(
    (edit heap) => asks_twice(edit heap, (edit _heap) => {
      runtime.abort_task(:permanent("a request for 16 bytes was refused"))
    }),
    refusing,
  )

  expect verdict is :exposed(finding) and finding.choices() == [refusal_at(3)]
}

test "a real lack of capacity after a refusal is a finding" {
  options = Options { ..refusing, capacity: 16 }
  verdict =
    check((edit heap) => asks_twice(edit heap, (edit same) => { _ = same.allocate(17) }), options)
  expect is_exposed(verdict, "a block of 17 bytes doesn't fit in the capacity of 16", [
    refusal_at(3),
  ])
}

fn check_giving_up_with(words: Str) -> Verdict {
  check((edit heap) => asks_twice(edit heap, (edit _heap) => ensure(false, words)), refusing)
}

test "a failure of the test's own passes a refusal on only if it has exactly its words" {
  expect check_giving_up_with("a request for 16 bytes was refused") == :passed

  words = each("a request for 8 bytes was refused", "a request for 16 bytes was refused.", "no")
  expect is_exposed(check_giving_up_with(words), words, [refusal_at(3)])
}

test "a refusal's words are an ordinary failure if nothing was refused" {
  words = "a request for 8 bytes was refused"
  expect check((edit _heap) => ensure(false, words), refusing) == :fails_anyway(words)

  verdict = check((edit heap) => ensure(heap.load(heap.allocate(8)) == 0, words), refusing)
  expect is_exposed(verdict, words, [Choice { call: 1, quirk: :dirty_contents }])
}
