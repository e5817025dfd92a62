import awkward { Allocator, Canceled, Choice, Options, Quirk, Verdict, check, ensure }
import runtime
import sim
import tasks
import ./helpers { FakeJournal, Journal }
import ./model { Step, capacity, follow }
import ./verdicts { finding_of, junk_at, overrun_of, small_memory }

// Each of these has one habit.

fn trusts_zeros(edit heap: Allocator) { ensure(heap.load(heap.allocate(8)) == 0, "not zero") }

fn tags_low_bits(edit heap: Allocator) { ensure(heap.allocate(8) & 15 == 0, "no room for a tag") }

fn orders_by_address(edit heap: Allocator) {
  older = heap.allocate(8)
  heap.free(older)
  ensure(heap.allocate(8) > older, "out of order")
}

fn ignores_resize(edit heap: Allocator, size: Int) {
  block = heap.allocate(16)
  _ = heap.resize(block, size)
  heap.store(block, 1)
}

fn uses_address_as_id(edit heap: Allocator) {
  first = heap.allocate(8)
  heap.free(first)
  ensure(heap.allocate(8) != first, "two objects have one id")
}

test "each habit is traced to the one choice that breaks it" {
  expect finding_of(check(trusts_zeros)).choices() == [junk_at(1)]
  expect finding_of(check(tags_low_bits)).choices()
    == [Choice { call: 1, quirk: :minimal_alignment }]
  expect finding_of(check(orders_by_address)).choices()
    == [Choice { call: 3, quirk: :falling_address }]
  expect finding_of(check((edit heap) => ignores_resize(edit heap, 8))).choices()
    == [Choice { call: 2, quirk: :move_on_shrink }]
  expect finding_of(check((edit heap) => ignores_resize(edit heap, 32))).choices()
    == [Choice { call: 2, quirk: :move_on_growth }]
  expect finding_of(check(uses_address_as_id)).choices()
    == [Choice { call: 3, quirk: :immediate_reuse }]
}

// Returns the lines of a report that come after the test's own failure.
fn explanation(verdict: Verdict) -> List<Text> {
  "{verdict}".lines()[1..].map(line => copy line.trim())
}

test "each habit's report says what the allocator did, and what the code assumed" {
  expect explanation(check(trusts_zeros)) == [
    "call 1, allocate(8, alignment: 8), filled the new bytes with junk",
    "dirty_contents: the code assumes that fresh memory is zero",
  ]
  expect explanation(check(tags_low_bits)) == [
    "call 1, allocate(8, alignment: 8), aligned the block no more than was asked",
    "minimal_alignment: the code assumes that blocks are aligned more than was asked",
  ]
  expect explanation(check(orders_by_address)) == [
    "call 3, allocate(8, alignment: 8), put the block below all the earlier ones",
    "falling_address: the code assumes that addresses rise",
  ]
  expect explanation(check((edit heap) => ignores_resize(edit heap, 8))) == [
    "call 2, resize(from 16 to 8), moved a block that didn't grow",
    "move_on_shrink: the code assumes that shrinking never moves a block",
  ]
  expect explanation(check((edit heap) => ignores_resize(edit heap, 32))) == [
    "call 2, resize(from 16 to 32), moved a block that had room to grow",
    "move_on_growth: the code assumes that a block grows in place",
  ]
  expect explanation(check(uses_address_as_id)) == [
    "call 3, allocate(8, alignment: 8), reused the address that was last given up",
    "immediate_reuse: the code assumes that an old address doesn't come back",
  ]
}

test "a failure that takes two choices names both, with their calls and assumptions" {
  verdict = check((edit heap) => {
    block = heap.allocate(16)
    is_dirty = heap.load(block) != 0
    ensure(heap.resize(block, 8) == block or not is_dirty, "both went wrong")
  })

  expect "{verdict}" == """
    fails with seed 0: both went wrong
      call 1, allocate(16, alignment: 8), filled the new bytes with junk
        dirty_contents: the code assumes that fresh memory is zero
      call 2, resize(from 16 to 8), moved a block that didn't grow
        move_on_shrink: the code assumes that shrinking never moves a block
    """
}

// It keeps a heap of its own, so it's given a copy of the test's.
data Counter { heap: Allocator, address: Int }

fn Counter.new(take heap: Allocator) -> Counter {
  address = heap.allocate(8)
  Counter { heap, address }
}

test "a habit is traced even if the code works on a copy of the heap" {
  verdict = check((edit heap) => {
    counter = Counter(heap)
    ensure(counter.heap.load(counter.address) == 0, "not zero")
  })

  expect "{verdict}" == """
    fails with seed 0: not zero
      call 1, on a copy of the heap, filled the new bytes with junk
        dirty_contents: the code assumes that fresh memory is zero
    """
}

test "a copy's junk isn't blamed on a free that the test's own heap got" {
  verdict = check((edit heap) => {
    block = heap.allocate(8)
    counter = Counter(copy heap)
    heap.free(block)
    ensure(counter.heap.load(counter.address) == 0, "not zero")
  })

  expect explanation(verdict)[0] == "call 2, on a copy of the heap, filled the new bytes with junk"
}

// Has the habit that a quirk exposes, at the fourth call of a new heap.
fn has_habit(edit heap: Allocator, quirk: Quirk) {
  earlier_calls = match quirk {
    :dirty_contents | :minimal_alignment | :refusal => 3
    :move_on_shrink | :move_on_growth => 2
    :falling_address | :immediate_reuse => 1
  }

  for _ in 0..earlier_calls { _ = heap.allocate(8) }
  match quirk {
    :dirty_contents => trusts_zeros(edit heap)
    :minimal_alignment => tags_low_bits(edit heap)
    :falling_address => orders_by_address(edit heap)
    :move_on_shrink => ignores_resize(edit heap, 8)
    :move_on_growth => ignores_resize(edit heap, 32)
    :immediate_reuse => uses_address_as_id(edit heap)
    :refusal => panic("no seed draws a refusal")
  }
}

// Whether a quirk at the fourth call changes what the steps see, by itself or along with a move.
fn makes_a_difference(quirk: Quirk, steps: [Step]) -> Bool {
  moves = [Quirk.move_on_shrink, :move_on_growth].filter(move => move != quirk)
  others = moves.map(move => Choice { call: 4, quirk: move })
  var without = Allocator.with_choices(0, others, capacity)
  var with_it = Allocator.with_choices(0, others + [Choice { call: 4, quirk }], capacity)
  follow(edit without, steps) != follow(edit with_it, steps)
}

test "a finding quotes a call of the test's own heap just if its quirk can affect that call" {
  quirk = each(Quirk.all.filter(quirk => quirk != :refusal))
  size = each(u8(0), 15, 16, 17)
  fourth = each(Step.allocate(size, 3), :allocate_zeroed(size, 3), :resize(0, size), :free(0))
  steps: List<Step> = [:allocate(16, 3), :allocate(8, 3), :free(1), fourth]

  verdict = check(
    (edit heap) => {
      var other = copy heap
      _ = follow(edit heap, steps)
      has_habit(edit other, quirk)
    },
    Options { capacity },
  )

  expect finding_of(verdict).choices() == [Choice { call: 4, quirk }]
  expect (finding_of(verdict).culprits[0].call is not none) == makes_a_difference(quirk, steps)
}

// It copes with addresses that all rise or all fall.
fn expects_one_direction(edit heap: Allocator) {
  blocks = List.filled_by(8, _ => heap.allocate(8))
  ensure(blocks.is_sorted() or blocks.reversed().is_sorted(), "out of order")
}

test "a habit that survives seed 0 is found by a mixed seed" {
  expect check(expects_one_direction, Options { seeds: [0] }) == :passed
  expect finding_of(check(expects_one_direction)).choices()
    is [Choice { quirk: :falling_address, .. }]
}

// As in a garbage collector, an odd word is a number, 0 is null, and any other is an address.
fn traces_an_unset_field(edit heap: Allocator) {
  word = heap.load(heap.allocate(8))
  if word != 0 and word & 1 == 0 { _ = heap.load(word) }
}

test "a habit that only even junk breaks is found" {
  expect finding_of(check(traces_an_unset_field)).choices() == [junk_at(1)]
}

test "code that keeps to the contract passes" (seed: Int, steps: List<Step>) {
  options = Options { seeds: [0, seed], capacity }
  expect check((edit heap) => { _ = follow(edit heap, steps) }, options) == :passed
}

// Fails by a hash of all that it sees, so any choice may cause, hide or reveal the failure.
fn is_chaotic(edit heap: Allocator, steps: [Step], salt: u64) -> Bool {
  var digest = salt
  for sighting in follow(edit heap, steps) {
    digest = digest *% 31 +% u64(sighting.address)
    for byte in sighting.bytes { digest = digest *% 31 +% u64(byte) }
  }

  digest % 7 == 0
}

test "the reported choices fail, and returning any one to normal passes" (
  steps: List<Step>,
  salt: u64,
) {
  options = Options { capacity }
  verdict = check((edit heap) => ensure(not is_chaotic(edit heap, steps, salt), "chaos"), options)
  expect verdict is not :unrepeatable(_)
  :exposed(finding) = verdict else return

  var replayed = finding.replay()
  expect is_chaotic(edit replayed, steps, salt)
  for culprit in finding.culprits {
    expect replayed.calls[culprit.choice.call - 1] == culprit.call

    others = finding.choices().filter(choice => choice != culprit.choice)
    var heap = Allocator.with_choices(finding.seed, others, capacity)
    expect not is_chaotic(edit heap, steps, salt)
  }
}

test "a test that fails on a normal heap isn't blamed on a choice" {
  verdict = check((edit heap) => { _ = heap.allocate(11) }, Options { capacity: 10 })
  expect "{verdict}"
    == "fails even on a normal heap: a block of 11 bytes doesn't fit in the capacity of 10"
}

test "by default, a check tries seeds 0 to 15 on a heap of 1 GiB" {
  expect Options {}.seeds == [0, 1, 2, 3, 4, 5, 6, 7, 8, 9, 10, 11, 12, 13, 14, 15]
  expect check((edit heap) => ensure(heap.capacity == 1 << 30, "another capacity")) == :passed
}

test "a check can't be given no seeds, since it would pass any habit" {
  sim.allow_panics(1)
  seeds = List<Int>.filled(each(0, 1), 0)
  is_accepted = tasks.isolated(() => Options { seeds }.seeds == seeds) catch tasks.StopReport(_) {
    false
  }

  expect is_accepted == not seeds.is_empty()
}

test "a finding keeps the first seed that fails, and the capacity, for its replay" {
  finding = finding_of(check(trusts_zeros, Options { seeds: [7, 0], capacity: 64 }))
  expect finding.seed == 7 and finding.capacity == 64

  var replayed = finding.replay(), seeded = Allocator(7)
  expect replayed.capacity == 64
  expect replayed.load(replayed.allocate(8)) == seeded.load(seeded.allocate(8))
}

test "a test that fails on just some of its runs isn't blamed on a choice"
    with Journal = FakeJournal {} {
  (period, is_once) = (each(2..12), each(false, true))
  verdict = check((edit heap) => {
    for _ in 0..20 { _ = heap.allocate(8) }
    runs = Journal.record([])
    ensure(if is_once { runs != period } else { runs % period != 0 }, "flaky")
  })

  expect "{verdict}" == "fails, but not repeatably: flaky"
}

test "a check ends soon if a test fails twice by chance, and then never again"
    with Journal = FakeJournal {} {
  verdict = check((edit _heap) => {
    runs = Journal.record([])
    expect runs < 200
    ensure(runs != 2 and runs != 30, "flaky")
  })

  expect verdict == :unrepeatable("flaky")
}

test "a panic is traced to its choice like any other failure" {
  sim.allow_panics(100)
  finding = finding_of(check((edit heap) => {
    _ = heap.allocate(4)
    index = heap.load(heap.allocate(8))
    ensure(["tea", "coffee"][index] == "tea", "not tea")
  }))

  expect finding.failure == "the work panicked"
  expect finding.culprits.map(culprit => culprit.call) == [:allocate(8, 8)]
  expect finding.choices() == [junk_at(2)]
}

test "going over a memory limit is traced to its choice like any other failure" {
  sim.allow_panics(100)
  verdict = check((edit heap) => {
    if heap.load(heap.allocate(8)) != 0 { _ = heap.allocate(8 << 20) }
  }, small_memory)

  overrun = overrun_of(verdict)
  expect overrun.failure == "the work ran out of memory"
  expect overrun.choices() == [junk_at(1)]
}

test "going over a memory limit on the normal heap isn't blamed on a choice" {
  sim.allow_panics(1)
  expect check((edit heap) => { _ = heap.allocate(8 << 20) }, small_memory)
    == :fails_anyway("the work ran out of memory")
}

test "a memory limit is for each run, and not for the whole check" {
  expect check((edit heap) => { _ = heap.allocate(1 << 18) }, small_memory) == :passed
}

test "a block that's freed or shrunk stops counting toward a memory limit" {
  is_freed = each(false, true)
  expect check((edit heap) => {
    for _ in 0..32 {
      block = heap.allocate_zeroed(1 << 18)
      if is_freed { heap.free(block) } else { _ = heap.resize(block, 8) }
    }
  }, small_memory) == :passed
}

test "a block that's shrunk a little at a time stops counting toward a memory limit too" {
  expect check((edit heap) => {
    for _ in 0..32 {
      var block = heap.allocate_zeroed(1 << 18)
      for kib in reverse 1..256 by 4 { block = heap.resize(block, kib << 10) }
    }
  }, small_memory) == :passed
}

test "a check that's canceled gives no verdict" {
  nap = each(700ms, 2s)
  _ = tasks.within(1s, () => {
    expect check((edit _heap) => ensure(tasks.sleep(nap) is :woke, "woken")) fails Canceled {}
  })
}

// Here the run ends in a panic. test/real_limits.stet has one that's stopped for the cancel itself.
test "a run that goes on waiting after a cancel isn't counted as a failure" {
  options = Options { limits: tasks.Limits { stop_after_cancel: 10ms } }
  _ = tasks.within(10ms, () => {
    expect check((edit _heap) => loop { _ = tasks.sleep(1s) }, options) fails Canceled {}
  })
}

test "a test that gives up as if it were canceled is traced, since the check wasn't" {
  sim.allow_panics(100)
  verdict = check((edit heap) => {
    if heap.load(heap.allocate(8)) != 0 { runtime.abort_task(:transient("busy")) }
  })

  expect finding_of(verdict).choices() == [junk_at(1)]
}

type Mishap = failure | inner_cancel | panicking | too_much_memory | transient | permanent

fn suffer(edit heap: Allocator, mishap: Mishap) {
  match mishap {
    :failure => ensure(false, "it failed")
    :inner_cancel => fail Canceled {}
    :panicking => panic("it panicked")
    :too_much_memory => _ = heap.allocate(8 << 20)
    :transient => runtime.abort_task(:transient("busy"))
    :permanent => runtime.abort_task(:permanent("broken"))
  }
}

test "however a run ends, a check gives a verdict unless it was canceled itself" {
  sim.allow_panics(100)
  (mishap, is_canceled) = (each(Mishap.all), each(false, true))

  // The normal run takes a second, so the cancel comes during the first awkward one.
  patience = if is_canceled { 1.5s } else { 1h }
  verdict: Verdict? = tasks.cancel_when(
    () => check((edit heap) => {
      _ = tasks.sleep(1s)
      if heap.load(heap.allocate(8)) != 0 { suffer(edit heap, mishap) }
    }, small_memory),
    () => { _ = tasks.sleep(patience) },
  ) catch Canceled(_) {
    none
  }

  expect (verdict is none) == is_canceled
  given = verdict else return
  if mishap == :too_much_memory {
    expect overrun_of(given).choices() == [junk_at(1)]
  } else {
    expect finding_of(given).choices() == [junk_at(1)]
  }
}
