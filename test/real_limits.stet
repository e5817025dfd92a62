// Tries what only a built program shows: real limits on time and memory, and real sizes.
import awkward { Allocator, Canceled, Options, OutOfMemory, Verdict, check, ensure }
import tasks

fn ensure_blames(verdict: Verdict, call: Int, quirk: awkward.Quirk) {
  ensure(
    verdict is :exposed(finding) and finding.choices() == [awkward.Choice { call, quirk }],
    "expected {quirk.name} at call {call}, but the test {verdict}",
  )
}

fn ensure_overruns(verdict: Verdict, failure: Str) {
  ensure(
    verdict is :over_limit(overrun)
      and overrun.seed == 0
      and overrun.failure == failure
      and overrun.choices() == [awkward.Choice { call: 1, quirk: :dirty_contents }],
    "expected that {failure} with junk at call 1, but the test {verdict}",
  )
}

// Waits for a lock that it never cleared.
fn spins(edit heap: Allocator) {
  lock = heap.allocate(8)
  while heap.load(lock) != 0 {}
}

// Asks for as many bytes as a count that it never set.
fn trusts_a_size(edit heap: Allocator) {
  _ = heap.allocate(heap.load(heap.allocate(8)) & Int.max_value())
}

// Stays within the heap's capacity, but takes far more memory if a flag that it never set is on.
fn hoards(edit heap: Allocator) {
  is_on = heap.load(heap.allocate(8)) != 0
  for _ in 0..if is_on { 256 } else { 1 } { _ = heap.allocate(1 << 20) }
}

fn forgets_one_of_many(edit heap: Allocator) {
  blocks = List.filled_by(100_000, i => if i == 76_543 {
    heap.allocate(8)
  } else {
    heap.allocate_zeroed(8)
  })

  ensure(blocks.all(block => heap.load(block) == 0), "a count didn't start at 0")
}

fn fills_the_default_capacity(edit heap: Allocator) {
  _ = heap.allocate_zeroed(1 << 30)
  _ = heap.allocate(1) catch OutOfMemory(_) { return }
  ensure(false, "the heap held more than 1 GiB")
}

fn fills_the_largest_block(edit heap: Allocator) {
  size = 1 << 31
  block = heap.allocate(size, alignment: 1 << 29)
  ensure(not heap.bytes(block, size).has(0), "the largest block isn't all junk")

  heap.store(block + size - 8, 7)
  moved = heap.resize(block, size)
  ensure(moved != block and heap.load(moved + size - 8) == 7, "the largest block lost its end")
}

// Another task can only cancel one that waits.
fn waits_and_spins(edit heap: Allocator) {
  if heap.load(heap.allocate(8)) != 0 { _ = tasks.sleep(10s) }
  spins(edit heap)
}

fn gives_no_verdict<E: Shown>(subject: concurrent fn(edit Allocator) fails E) {
  options = Options { seeds: [0], limits: tasks.Limits { stop_after_cancel: 50ms } }
  verdict = check(subject, options) catch Canceled(_) { return }
  panic("a check that was canceled said that the test {verdict}")
}

fn main() {
  timed = Options { limits: tasks.Limits { cpu: :total(200ms) } }
  ensure_overruns(check(spins, timed), "the work used up its CPU time")
  small_memory = Options { limits: tasks.Limits { memory: 16 << 20 } }
  ensure_overruns(check(hoards, small_memory), "the work ran out of memory")
  ensure_blames(check(trusts_a_size), 1, :dirty_contents)
  ensure_blames(check(forgets_one_of_many), 76_544, :dirty_contents)

  _ = tasks.within(50ms, () => gives_no_verdict(spins))
  tasks.cancel_when(() => gives_no_verdict(waits_and_spins), () => { _ = tasks.sleep(50ms) })

  verdict = check(fills_the_default_capacity, Options { seeds: [0] })
  ensure(verdict == :passed, "with 1 GiB in use, the test {verdict}")

  var heap = Allocator(0, capacity: 1 << 31)
  fills_the_largest_block(edit heap)
}
