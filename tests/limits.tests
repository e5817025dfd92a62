// What a check says when a run goes over a limit on time or memory.
import awkward { Allocator, Options, Verdict, check, ensure }
import sim
import tasks
import ./helpers { asks_twice, is_fresh_block_dirty, probe }
import ./model { Step, capacity, follow }
import ./verdicts {
  finding_of, is_exposed, junk_at, overrun_of, refusal_at, refusing, small_memory, timed,
  with_memory,
}

fn spin() {
  loop {}
}

test "going over a memory limit is traced to its choice like any other failure" {
  sim.allow_panics(100)
  verdict = check((edit heap) => {
    if heap.load(heap.allocate(8)) != 0 { _ = heap.allocate(8 << 20) }
  }, small_memory)

  overrun = overrun_of(verdict)
  expect overrun.failure == "the work ran out of memory"
  expect overrun.choices() == [junk_at(1)]
}

test "going over a memory limit on the normal heap isn't blamed on a choice" {
  sim.allow_panics(1)
  expect check((edit heap) => { _ = heap.allocate(8 << 20) }, small_memory)
    == :fails_anyway("the work ran out of memory")
}

test "a memory limit is for each run, and not for the whole check" {
  expect check((edit heap) => { _ = heap.allocate(1 << 18) }, small_memory) == :passed
}

// It keeps to the contract.
fn resizes(edit heap: Allocator, times: Int) {
  var block = heap.allocate(8)
  for i in 0..times {
    block = heap.resize(block, if i % 2 == 0 { 8 } else { 16 })
  }

  heap.free(block)
}

test "correct code that meets a limit on memory isn't said to assume anything" {
  sim.allow_panics(1000)
  verdict = check((edit heap) => resizes(edit heap, 2000), with_memory(64 << 10))
  expect verdict is :over_limit(_)
  expect not "{verdict}".contains("assumes")
}

test "the search doesn't list each of the many moves that fill a limit on memory" {
  sim.allow_panics(100)
  verdict = check((edit heap) => resizes(edit heap, 20_000), with_memory(512 << 10))
  expect overrun_of(verdict).culprits.is_empty()
  expect "{verdict}" == """
    goes over a limit with seed 1: the work ran out of memory
      the code may be running away, or the limit may be too tight
    """
}

test "with the default options, the same resizes pass" {
  expect check((edit heap) => resizes(edit heap, 20_000)) == :passed
}

type Resource = memory | cpu

// Never ends, unless a limit stops it.
fn exhaust(resource: Resource) {
  var hoard = List<List<u8>>()
  loop {
    if resource == :memory { hoard.push(List.filled(1 << 18, u8(1))) }
  }
}

// Where the code is when the limit stops it.
type Place = own_task | subtask | isolated_call

test "no assumption is named, whichever limit stops the code, and wherever" {
  sim.allow_panics(100)
  (resource, place) = (each(Resource.all), each(Place.all))
  verdict = check(
    (edit heap) => {
      if not is_fresh_block_dirty(edit heap) { return }
      match place {
        :own_task => exhaust(resource)
        :subtask => tasks.each_index(2, _ => exhaust(resource))
        :isolated_call => tasks.isolated(() => exhaust(resource))
      }
    },
    Options { limits: tasks.Limits { cpu: :total(50ms), memory: 1 << 20 } },
  )

  expect verdict is :over_limit(_)
  expect not "{verdict}".contains("assumes")
}

// It keeps to the contract, and frees all of its blocks in each round.
fn churns(edit heap: Allocator, steps: [Step], rounds: Int) {
  for _ in 0..rounds {
    resizes(edit heap, 2)
    _ = follow(edit heap, steps + List.filled(steps.size, Step.free(0)))
  }
}

type Steps = List<Step> where it.size <= 8
type Rounds = Int where 1 <= it <= 400
type Kibibytes = Int where 1 <= it <= 128

test "code that keeps to the contract is never blamed, whatever its limit on memory" (
  seed: Int,
  steps: Steps,
  rounds: Rounds,
  limit: Kibibytes,
) {
  sim.allow_panics(1000)
  options = Options { ..with_memory(limit << 10), seeds: [0, seed], capacity }
  verdict = check((edit heap) => churns(edit heap, steps, rounds), options)
  expect verdict is :passed | :over_limit(_) | :fails_anyway("the work ran out of memory")
  expect not "{verdict}".contains("assumes")
  if verdict is :over_limit(overrun) { expect overrun.culprits.size <= 3 }
}

test "repeatable code that's right at its limit on memory isn't called unrepeatable" {
  sim.allow_panics(1000)
  steps: List<Step> = [
    :allocate_zeroed(17, 0),
    :allocate_zeroed(1, 0),
    :resize(0, 1),
    :allocate_zeroed(1, 0),
    :resize(0, 0),
    :write(0, 0, 0),
  ]
  options = Options { ..with_memory(1 << 10), seeds: [0, 1], capacity }
  expect check((edit heap) => churns(edit heap, steps, 23), options) is :over_limit(_)
}

test "the report on code that runs away has its choice, and no assumption" {
  sim.allow_panics(100)
  verdict = check((edit heap) => {
    lock = heap.allocate(8)
    while heap.load(lock) != 0 {}
  }, timed)

  expect "{verdict}" == """
    goes over a limit with seed 0: the work used up its CPU time
      call 1, allocate(8, alignment: 8), filled the new bytes with junk
      the code may be running away, or the limit may be too tight
    """
}

test "an overrun keeps the seed and the capacity, and its replay has just its choices" {
  sim.allow_panics(100)
  verdict = check((edit heap) => if is_fresh_block_dirty(edit heap) { exhaust(:memory) }, Options {
    ..small_memory,
    seeds: [7, 0],
    capacity: 64,
  })

  overrun = overrun_of(verdict)
  expect overrun.seed == 7 and overrun.capacity == 64
  expect overrun.culprits.map(culprit => culprit.call) == [:allocate(8, 8)]

  var replayed = overrun.replay(), chosen = Allocator.with_choices(7, [junk_at(1)], 64)
  steps = List.filled(8, Step.allocate(8, 3))
  expect replayed.capacity == 64 and follow(edit replayed, steps) == follow(edit chosen, steps)
}

test "the verdict is a finding if the final choices fail, though the seed's run went over a limit" {
  sim.allow_panics(100)
  verdict = check((edit heap) => {
    is_first_dirty = is_fresh_block_dirty(edit heap)
    if is_fresh_block_dirty(edit heap) { spin() }
    ensure(not is_first_dirty, "dirty")
  }, timed)

  expect is_exposed(verdict, "dirty", [junk_at(1)])
}

test "the verdict is an overrun if the final choices go over a limit, though the seed's run didn't" {
  sim.allow_panics(100)
  verdict = check((edit heap) => {
    is_first_dirty = is_fresh_block_dirty(edit heap)
    ensure(not is_fresh_block_dirty(edit heap), "dirty")
    if is_first_dirty { spin() }
  }, timed)

  expect overrun_of(verdict).failure == "the work used up its CPU time"
  expect overrun_of(verdict).choices() == [junk_at(1)]
}

test "a test that always spins fails anyway" {
  sim.allow_panics(1)
  expect check((edit _heap) => spin(), timed) == :fails_anyway("the work used up its CPU time")
}

test "a test's own failure is a finding, even if its words are a limit's" {
  words = each("the work ran out of memory", "the work used up its CPU time")
  expect check((edit heap) => ensure(not is_fresh_block_dirty(edit heap), words)) is :exposed(_)
}

test "a panic in a test's own isolated call is a finding" {
  sim.allow_panics(100)
  verdict = check((edit heap) => {
    is_dirty = is_fresh_block_dirty(edit heap)
    tasks.isolated(() => if is_dirty { panic("dirty") })
  })

  expect finding_of(verdict).failure == "the work panicked"
}

fn are_all_dirty(edit heap: Allocator, count: Size) -> Bool {
  List.filled_by(count, _ => is_fresh_block_dirty(edit heap)).all(is_dirty => is_dirty)
}

test "an overrun that takes three choices names them" {
  sim.allow_panics(100)
  overrun = overrun_of(check((edit heap) => if are_all_dirty(edit heap, 3) { spin() }, timed))
  expect overrun.seed == 0 and overrun.choices() == [junk_at(1), junk_at(2), junk_at(3)]
  expect "{overrun}".lines().size == 5
}

test "an overrun that takes four choices names none, and its replay is the seed's own heap" {
  sim.allow_panics(100)
  overrun = overrun_of(check((edit heap) => if are_all_dirty(edit heap, 4) { spin() }, timed))
  expect overrun.seed == 0 and overrun.culprits.is_empty()
  expect overrun.failure == "the work used up its CPU time"

  var replayed = overrun.replay(), seeded = Allocator(0)
  steps: List<Step> = [:allocate(8, 3), :allocate(9, 0), :resize(0, 4), :free(1), :allocate(8, 3)]
  expect follow(edit replayed, steps) == follow(edit seeded, steps)
}

test "only the seed's run decides whether the search stops at a fourth choice" {
  sim.allow_panics(100)
  (is_seed_over, is_search_over) = (each(false, true), each(false, true))

  // The search never makes the fifth block dirty, since the first four are enough.
  verdict = check((edit heap) => {
    if not are_all_dirty(edit heap, 4) { return }
    is_over = if is_fresh_block_dirty(edit heap) { is_seed_over } else { is_search_over }
    if is_over { exhaust(:memory) }
    ensure(false, "dirty")
  }, small_memory)

  if is_seed_over {
    expect overrun_of(verdict).culprits.is_empty()
    expect overrun_of(verdict).failure == "the work ran out of memory"
  } else if is_search_over {
    expect overrun_of(verdict).choices() == [junk_at(1), junk_at(2), junk_at(3), junk_at(4)]
  } else {
    expect finding_of(verdict).choices() == [junk_at(1), junk_at(2), junk_at(3), junk_at(4)]
  }
}

test "an endless loop after a refusal is an overrun" {
  sim.allow_panics(100)
  options = Options { ..timed, refusals: 2 }
  verdict = check((edit heap) => asks_twice(edit heap, (edit _heap) => loop {}), options)
  expect overrun_of(verdict).choices() == [refusal_at(3)]
  expect not "{verdict}".contains("assumes")
}

// Uses up its memory if the first `count` blocks are dirty, and the next one is refused.
fn hoards_after(edit heap: Allocator, count: Size) {
  probes = List.filled_by(count, _ => probe(edit heap))
  if probe(edit heap) is none and probes.all(is_dirty => is_dirty == true) {
    _ = heap.allocate(8 << 20)
  }
}

test "an overrun names a refusal and two other choices" {
  sim.allow_panics(100)
  options = Options { ..refusing, limits: small_memory.limits }
  verdict = check((edit heap) => hoards_after(edit heap, 2), options)
  expect overrun_of(verdict).choices() == [junk_at(1), junk_at(3), refusal_at(5)]
}

test "an overrun that takes a refusal and three more names none, and its replay has the refusal" {
  sim.allow_panics(100)
  options = Options { ..refusing, limits: small_memory.limits }
  verdict = check((edit heap) => hoards_after(edit heap, 3), options)
  overrun = overrun_of(verdict)
  expect overrun.seed == 0 and overrun.culprits.is_empty()
  expect overrun.failure == "the work ran out of memory"

  var replayed = overrun.replay()
  expect List.filled_by(6, _ => probe(edit replayed)) == [true, true, true, none, true, true]
}

// Checks a test that asks for this much memory outside its heap. It's never touched, so it only
// counts toward the limit.
fn check_reserving(bytes: Size, options: Options) -> Verdict {
  check(
    (edit _heap) => {
      var hoard = List<u8>()
      hoard.reserve(bytes)
    },
    Options { ..options, seeds: [0] },
  )
}

fn expect_memory_limit(options: Options, bytes: Int) {
  margin = 1 << 20
  expect check_reserving(bytes - margin, options) == :passed
  expect check_reserving(bytes + margin, options) == :fails_anyway("the work ran out of memory")
}

test "unless one is set, a run's limit on memory is 2 GiB more than the capacity" {
  sim.allow_panics(1)
  room = each(0, 16 << 20, 1 << 30, 1 << 31)
  limits =
    each(tasks.Limits {}, tasks.Limits { cpu: :total(60s) }, tasks.Limits { stop_after_cancel: 1s })
  expect_memory_limit(Options { capacity: room, limits }, room + (2 << 30))
}

test "a limit on memory that's set replaces that one, whether it's larger or smaller" {
  sim.allow_panics(1)
  bytes = each(16 << 20, 5 << 30)
  expect_memory_limit(with_memory(bytes), bytes)
}

test "the largest Int lifts the limit on memory" {
  expect check_reserving(5 << 30, with_memory(Int.max_value())) == :passed
}
