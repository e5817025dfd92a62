// Tries what only a built program shows: real limits on time and memory, and real sizes.
import awkward { Allocator, Canceled, Options, OutOfMemory, check, ensure }
import tasks
import /tests/verdicts {
  ensure_exposed, ensure_overruns, ensure_passes, finding_of, junk_at, timed, with_memory,
}

// Waits for a lock that it never cleared.
fn spins(edit heap: Allocator) {
  lock = heap.allocate(8)
  while heap.load(lock) != 0 {}
}

// Asks for as many bytes as a count that it never set.
fn trusts_a_size(edit heap: Allocator) {
  _ = heap.allocate(heap.load(heap.allocate(8)) & Int.max_value())
}

// Stays within the heap's capacity, but takes far more memory if a flag that it never set is on.
fn hoards(edit heap: Allocator) {
  is_on = heap.load(heap.allocate(8)) != 0
  for _ in 0..if is_on { 256 } else { 1 } { _ = heap.allocate(1 << 20) }
}

fn forgets_one_of_many(edit heap: Allocator) {
  blocks = List.filled_by(100_000, i => if i == 76_543 {
    heap.allocate(8)
  } else {
    heap.allocate_zeroed(8)
  })

  ensure(blocks.all(block => heap.load(block) == 0), "a count didn't start at 0")
}

fn fills_the_default_capacity(edit heap: Allocator) {
  _ = heap.allocate_zeroed(1 << 30)
  _ = heap.allocate(1) catch OutOfMemory(_) { return }
  ensure(false, "the heap held more than 1 GiB")
}

fn fills_the_largest_block(edit heap: Allocator) {
  size = 1 << 31
  block = heap.allocate(size, alignment: 1 << 29)
  ensure(not heap.bytes(block, size).has(0), "the largest block isn't all junk")

  heap.store(block + size - 8, 7)
  moved = heap.resize(block, size)
  ensure(moved != block and heap.load(moved + size - 8) == 7, "the largest block lost its end")
}

// Another task can only cancel one that waits.
fn waits_and_spins(edit heap: Allocator) {
  if heap.load(heap.allocate(8)) != 0 { _ = tasks.sleep(10s) }
  spins(edit heap)
}

fn gives_no_verdict<E: Shown>(subject: concurrent fn(edit Allocator) fails E) {
  options = Options { seeds: [0], limits: tasks.Limits { stop_after_cancel: 50ms } }
  verdict = check(subject, options) catch Canceled(_) { return }
  panic("a check that was canceled said that the test {verdict}")
}

fn main() {
  ensure_overruns(check(spins, timed), "the work used up its CPU time", [junk_at(1)])
  ensure_overruns(check(hoards, with_memory(16 << 20)), "the work ran out of memory", [junk_at(1)])
  ensure_exposed(check(forgets_one_of_many), "a count didn't start at 0", [junk_at(76_544)])

  oversized = finding_of(check(trusts_a_size))
  ensure(oversized.choices() == [junk_at(1)], "expected junk at call 1, but {oversized}")

  _ = tasks.within(50ms, () => gives_no_verdict(spins))
  tasks.cancel_when(() => gives_no_verdict(waits_and_spins), () => { _ = tasks.sleep(50ms) })

  ensure_passes(check(fills_the_default_capacity, Options { seeds: [0] }), "using 1 GiB")

  var heap = Allocator(0, capacity: 1 << 31)
  fills_the_largest_block(edit heap)
}
