// What a check says when a habit fills the heap's capacity.
import awkward { Allocator, Choice, Options, OutOfMemory, Verdict, check, ensure }

// Frees each buffer only if a flag that it never set is zero.
fn pins(edit heap: Allocator, count: Size, size: Size) {
  for _ in 0..count {
    buffer = heap.allocate(size)
    if heap.load(buffer) == 0 { heap.free(buffer) }
  }
}

fn check_generically<E: Shown>(
  subject: concurrent fn(edit Allocator) fails E,
  options: Options,
) -> Verdict {
  check(subject, options)
}

// Whether this is a finding with junk at each of the first `count` calls, and no other choice.
fn blames_junk(verdict: Verdict, failure: Str, count: Size) -> Bool {
  verdict is :exposed(finding)
    and finding.failure == failure
    and finding.choices()
      == List.filled_by(count, i => Choice { call: i + 1, quirk: :dirty_contents })
}

test "a habit that fills the capacity is an overrun, and its replay is the seed's own heap" {
  set_time_limit(120s)
  capacity = 32 << 20
  verdict = check((edit heap) => pins(edit heap, 2000, 1 << 20), Options { capacity })
  expect "{verdict}" == """
    goes over a limit with seed 0: a block of 1048576 bytes doesn't fit in the capacity of 33554432
      the code may be running away, or the limit may be too tight
    """

  :over_limit(overrun) = verdict else panic("the verdict was: {verdict}")
  var replayed = overrun.replay(), seeded = Allocator(0, capacity)
  expect replayed.capacity == capacity
  for _ in 0..8 {
    block = replayed.allocate(100)
    expect seeded.allocate(100) == block and replayed.bytes(block, 100) == seeded.bytes(block, 100)
  }
}

test "three choices that fill the capacity are a finding" {
  verdict = check((edit heap) => pins(edit heap, 10, 8), Options { capacity: 24 })
  expect blames_junk(verdict, "a block of 8 bytes doesn't fit in the capacity of 24", 3)
}

test "four choices that fill the capacity are an overrun, even through a generic helper" {
  options = Options { capacity: 32 }
  verdict = check((edit heap) => pins(edit heap, 10, 8), options)
  expect verdict is :over_limit(overrun) and overrun.culprits.is_empty()
  expect check_generically((edit heap) => pins(edit heap, 10, 8), options) == verdict
}

test "a lack of capacity that's reworded is searched in full" {
  verdict = check(
    (edit heap) => pins(edit heap, 10, 8) catch OutOfMemory(_) { ensure(false, "full") },
    Options { capacity: 32 },
  )

  expect blames_junk(verdict, "full", 4)
}

test "a test that looks for blocks that are left gets the habit named" {
  set_time_limit(120s)
  verdict = check(
    (edit heap) => {
      pins(edit heap, 2000, 1 << 20)
      ensure(heap.bytes_in_use == 0, "a buffer is left")
    },
    Options { capacity: 32 << 20 },
  )

  expect blames_junk(verdict, "a buffer is left", 1)
}
