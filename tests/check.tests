// How a check traces a habit to its choices, and what its report says.
import awkward { Allocator, Choice, Options, Quirk, Verdict, check, ensure }
import sim
import tasks
import ./model { Step, capacity, follow }
import ./verdicts { finding_of, junk_at }

// Each of these has one habit.

fn trusts_zeros(edit heap: Allocator) { ensure(heap.load(heap.allocate(8)) == 0, "not zero") }

fn tags_low_bits(edit heap: Allocator) { ensure(heap.allocate(8) & 15 == 0, "no room for a tag") }

fn orders_by_address(edit heap: Allocator) {
  older = heap.allocate(8)
  heap.free(older)
  ensure(heap.allocate(8) > older, "out of order")
}

fn ignores_resize(edit heap: Allocator, size: Int) {
  block = heap.allocate(16)
  _ = heap.resize(block, size)
  heap.store(block, 1)
}

fn uses_address_as_id(edit heap: Allocator) {
  first = heap.allocate(8)
  heap.free(first)
  ensure(heap.allocate(8) != first, "two objects have one id")
}

test "each habit is traced to the one choice that breaks it" {
  expect finding_of(check(trusts_zeros)).choices() == [junk_at(1)]
  expect finding_of(check(tags_low_bits)).choices()
    == [Choice { call: 1, quirk: :minimal_alignment }]
  expect finding_of(check(orders_by_address)).choices()
    == [Choice { call: 3, quirk: :falling_address }]
  expect finding_of(check((edit heap) => ignores_resize(edit heap, 8))).choices()
    == [Choice { call: 2, quirk: :move_on_shrink }]
  expect finding_of(check((edit heap) => ignores_resize(edit heap, 32))).choices()
    == [Choice { call: 2, quirk: :move_on_growth }]
  expect finding_of(check(uses_address_as_id)).choices()
    == [Choice { call: 3, quirk: :immediate_reuse }]
}

// Returns the lines of a report that come after the test's own failure.
fn explanation(verdict: Verdict) -> List<Text> {
  "{verdict}".lines()[1..].map(line => copy line.trim())
}

test "each habit's report says what the allocator did, and what the code assumed" {
  expect explanation(check(trusts_zeros)) == [
    "call 1, allocate(8, alignment: 8), filled the new bytes with junk",
    "dirty_contents: the code assumes that fresh memory is zero",
  ]
  expect explanation(check(tags_low_bits)) == [
    "call 1, allocate(8, alignment: 8), aligned the block no more than was asked",
    "minimal_alignment: the code assumes that blocks are aligned more than was asked",
  ]
  expect explanation(check(orders_by_address)) == [
    "call 3, allocate(8, alignment: 8), put the block below all the earlier ones",
    "falling_address: the code assumes that addresses rise",
  ]
  expect explanation(check((edit heap) => ignores_resize(edit heap, 8))) == [
    "call 2, resize(from 16 to 8), moved a block that didn't grow",
    "move_on_shrink: the code assumes that shrinking never moves a block",
  ]
  expect explanation(check((edit heap) => ignores_resize(edit heap, 32))) == [
    "call 2, resize(from 16 to 32), moved a block that had room to grow",
    "move_on_growth: the code assumes that a block grows in place",
  ]
  expect explanation(check(uses_address_as_id)) == [
    "call 3, allocate(8, alignment: 8), reused the address that was last given up",
    "immediate_reuse: the code assumes that an old address doesn't come back",
  ]
}

test "a failure that takes two choices names both, with their calls and assumptions" {
  verdict = check((edit heap) => {
    block = heap.allocate(16)
    is_dirty = heap.load(block) != 0
    ensure(heap.resize(block, 8) == block or not is_dirty, "both went wrong")
  })

  expect "{verdict}" == """
    fails with seed 0: both went wrong
      call 1, allocate(16, alignment: 8), filled the new bytes with junk
        dirty_contents: the code assumes that fresh memory is zero
      call 2, resize(from 16 to 8), moved a block that didn't grow
        move_on_shrink: the code assumes that shrinking never moves a block
    """
}

// It keeps a heap of its own, so it's given a copy of the test's.
data Counter { heap: Allocator, address: Int }

fn Counter.new(take heap: Allocator) -> Counter {
  address = heap.allocate(8)
  Counter { heap, address }
}

test "a habit is traced even if the code works on a copy of the heap" {
  verdict = check((edit heap) => {
    counter = Counter(heap)
    ensure(counter.heap.load(counter.address) == 0, "not zero")
  })

  expect "{verdict}" == """
    fails with seed 0: not zero
      call 1, on a copy of the heap, filled the new bytes with junk
        dirty_contents: the code assumes that fresh memory is zero
    """
}

test "a copy's junk isn't blamed on a free that the test's own heap got" {
  verdict = check((edit heap) => {
    block = heap.allocate(8)
    counter = Counter(copy heap)
    heap.free(block)
    ensure(counter.heap.load(counter.address) == 0, "not zero")
  })

  expect explanation(verdict)[0] == "call 2, on a copy of the heap, filled the new bytes with junk"
}

// Has the habit that a quirk exposes, at the fourth call of a new heap.
fn has_habit(edit heap: Allocator, quirk: Quirk) {
  earlier_calls = match quirk {
    :dirty_contents | :minimal_alignment | :refusal => 3
    :move_on_shrink | :move_on_growth => 2
    :falling_address | :immediate_reuse => 1
  }

  for _ in 0..earlier_calls { _ = heap.allocate(8) }
  match quirk {
    :dirty_contents => trusts_zeros(edit heap)
    :minimal_alignment => tags_low_bits(edit heap)
    :falling_address => orders_by_address(edit heap)
    :move_on_shrink => ignores_resize(edit heap, 8)
    :move_on_growth => ignores_resize(edit heap, 32)
    :immediate_reuse => uses_address_as_id(edit heap)
    :refusal => panic("no seed draws a refusal")
  }
}

// Whether a quirk at the fourth call changes what the steps see, by itself or along with a move.
fn makes_a_difference(quirk: Quirk, steps: [Step]) -> Bool {
  moves = [Quirk.move_on_shrink, :move_on_growth].filter(move => move != quirk)
  others = moves.map(move => Choice { call: 4, quirk: move })
  var without = Allocator.with_choices(0, others, capacity)
  var with_it = Allocator.with_choices(0, others + [Choice { call: 4, quirk }], capacity)
  follow(edit without, steps) != follow(edit with_it, steps)
}

test "a finding quotes a call of the test's own heap just if its quirk can affect that call" {
  quirk = each(Quirk.all.filter(quirk => quirk != :refusal))
  size = each(u8(0), 15, 16, 17)
  fourth = each(Step.allocate(size, 3), :allocate_zeroed(size, 3), :resize(0, size), :free(0))
  steps: List<Step> = [:allocate(16, 3), :allocate(8, 3), :free(1), fourth]

  verdict = check(
    (edit heap) => {
      var other = copy heap
      _ = follow(edit heap, steps)
      has_habit(edit other, quirk)
    },
    Options { capacity },
  )

  expect finding_of(verdict).choices() == [Choice { call: 4, quirk }]
  expect (finding_of(verdict).culprits[0].call is not none) == makes_a_difference(quirk, steps)
}

// It copes with addresses that all rise or all fall.
fn expects_one_direction(edit heap: Allocator) {
  blocks = List.filled_by(8, _ => heap.allocate(8))
  ensure(blocks.is_sorted() or blocks.reversed().is_sorted(), "out of order")
}

test "a habit that survives seed 0 is found by a mixed seed" {
  expect check(expects_one_direction, Options { seeds: [0] }) == :passed
  expect finding_of(check(expects_one_direction)).choices()
    is [Choice { quirk: :falling_address, .. }]
}

// As in a garbage collector, an odd word is a number, 0 is null, and any other is an address.
fn traces_an_unset_field(edit heap: Allocator) {
  word = heap.load(heap.allocate(8))
  if word != 0 and word & 1 == 0 { _ = heap.load(word) }
}

test "a habit that only even junk breaks is found" {
  expect finding_of(check(traces_an_unset_field)).choices() == [junk_at(1)]
}

test "code that keeps to the contract passes" (seed: Int, steps: List<Step>) {
  options = Options { seeds: [0, seed], capacity }
  expect check((edit heap) => { _ = follow(edit heap, steps) }, options) == :passed
}

// Fails by a hash of all that it sees, so any choice may cause, hide or reveal the failure.
fn is_chaotic(edit heap: Allocator, steps: [Step], salt: u64) -> Bool {
  var digest = salt
  for sighting in follow(edit heap, steps) {
    digest = digest *% 31 +% u64(sighting.address)
    for byte in sighting.bytes { digest = digest *% 31 +% u64(byte) }
  }

  digest % 7 == 0
}

test "the reported choices fail, and returning any one to normal passes" (
  steps: List<Step>,
  salt: u64,
) {
  options = Options { capacity }
  verdict = check((edit heap) => ensure(not is_chaotic(edit heap, steps, salt), "chaos"), options)
  expect verdict is not :unrepeatable(_)
  :exposed(finding) = verdict else return

  var replayed = finding.replay()
  expect is_chaotic(edit replayed, steps, salt)
  for culprit in finding.culprits {
    expect replayed.calls[culprit.choice.call - 1] == culprit.call

    others = finding.choices().filter(choice => choice != culprit.choice)
    var heap = Allocator.with_choices(finding.seed, others, capacity)
    expect not is_chaotic(edit heap, steps, salt)
  }
}

test "a test that fails on a normal heap isn't blamed on a choice" {
  verdict = check((edit heap) => { _ = heap.allocate(11) }, Options { capacity: 10 })
  expect "{verdict}"
    == "fails even on a normal heap: a block of 11 bytes doesn't fit in the capacity of 10"
}

test "by default, a check tries seeds 0 to 15 on a heap of 1 GiB" {
  expect Options {}.seeds == [0, 1, 2, 3, 4, 5, 6, 7, 8, 9, 10, 11, 12, 13, 14, 15]
  expect check((edit heap) => ensure(heap.capacity == 1 << 30, "another capacity")) == :passed
}

test "a check can't be given no seeds, since it would pass any habit" {
  sim.allow_panics(1)
  seeds = List<Int>.filled(each(0, 1), 0)
  is_accepted = tasks.isolated(() => Options { seeds }.seeds == seeds) catch tasks.StopReport(_) {
    false
  }

  expect is_accepted == not seeds.is_empty()
}

test "a finding keeps the first seed that fails, and the capacity, for its replay" {
  finding = finding_of(check(trusts_zeros, Options { seeds: [7, 0], capacity: 64 }))
  expect finding.seed == 7 and finding.capacity == 64

  var replayed = finding.replay(), seeded = Allocator(7)
  expect replayed.capacity == 64
  expect replayed.load(replayed.allocate(8)) == seeded.load(seeded.allocate(8))
}

test "a panic is traced to its choice like any other failure" {
  sim.allow_panics(100)
  finding = finding_of(check((edit heap) => {
    _ = heap.allocate(4)
    index = heap.load(heap.allocate(8))
    ensure(["tea", "coffee"][index] == "tea", "not tea")
  }))

  expect finding.failure == "the work panicked"
  expect finding.culprits.map(culprit => culprit.call) == [:allocate(8, 8)]
  expect finding.choices() == [junk_at(2)]
}
