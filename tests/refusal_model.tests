// Checks with refusals on generated tests, against a plain model of what README.md says they do.
import awkward { Address, Allocator, Choice, Options, OutOfMemory, Quirk, check, ensure }
import sim
import tasks
import ./model { Step, capacity }
import ./verdicts { finding_of }

type Steps = List<Step> where it.size <= 10
type Refusals = Int where 0 <= it <= 12
type Reaction = skip | retry | finish | pass_on

// What a run saw and did. `left` has the call that allocated each block that's still live.
data Trace {
  digest: u64,
  requests: List<Size> = [],
  left: List<Size> = [],
  refusal: OutOfMemory? = none,
}

// Takes the steps, and then frees its blocks. It keeps to the contract, but it forgets to free them
// if the digest of all that it saw is a multiple of `forgets_every`.
fn walk(
  edit heap: Allocator,
  steps: [Step],
  reaction: Reaction,
  salt: u64,
  forgets_every: u64? = none,
) -> Trace {
  var trace = Trace { digest: salt }, blocks = List<(Address, Size)>()
  for step in steps {
    number = heap.calls.size + 1
    take_step(edit heap, edit blocks, step) catch OutOfMemory(failure) {
      if heap.calls.size < number { continue }  // It really didn't fit.
      trace.refusal = failure
      trace.digest +%= 1
      if reaction is :finish | :pass_on { break }
      if reaction == :retry { take_step(edit heap, edit blocks, step) }
    }

    if heap.calls.size >= number and step is not :free(_) { trace.requests.push(number) }
    for (address, _) in blocks {
      trace.digest = (trace.digest *% 31 +% u64(address)).rotate_left(13)
    }
  }

  if forgets_every is some(period) and trace.digest % period == 0 {
    trace.left = blocks.map(((_, call)) => call)
  } else {
    for (address, _) in blocks { heap.free(address) }
  }

  trace
}

fn take_step(edit heap: Allocator, edit blocks: List<(Address, Size)>, step: Step) {
  number = heap.calls.size + 1
  match step {
    :allocate(size, power) => blocks.push((heap.allocate(size, 1 << power), number))
    :allocate_zeroed(size, power) => blocks.push((heap.allocate_zeroed(size, 1 << power), number))
    :resize(pick, size) => if not blocks.is_empty() {
      edit block = blocks[Int(pick) % blocks.size]
      block.0 = heap.resize(block.0, size)
    }
    :free(pick) => if not blocks.is_empty() { heap.free(blocks.remove(Int(pick) % blocks.size).0) }
    :write(_, _, _) => {}
  }
}

fn behaves(edit heap: Allocator, steps: [Step], reaction: Reaction) {
  trace = walk(edit heap, steps, reaction, salt: 0)
  if reaction == :pass_on and trace.refusal is some(refusal) { fail refusal }
}

test "code that copes with a refusal passes" (seed: Int, steps: Steps, reaction: Reaction) {
  options = Options { seeds: [0, seed], capacity, refusals: 1000 }
  expect check((edit heap) => behaves(edit heap, steps, reaction), options) == :passed
}

type Bytes = Int where 0 <= it <= 4096

test "code that copes with a refusal is never blamed, whatever its limit on memory" (
  steps: Steps,
  reaction: Reaction,
  memory: Bytes,
) {
  sim.allow_panics(1000)
  options = Options { seeds: [0, 1], capacity, limits: tasks.Limits { memory }, refusals: 1000 }
  expect check((edit heap) => behaves(edit heap, steps, reaction), options) is :passed
    | :over_limit(_)
    | :fails_anyway("the work ran out of memory")
}

// It fails or leaks by a hash of all that it sees, so any choice may cause, hide or reveal that.
data Chaos { steps: Steps, reaction: Reaction, salt: u64 }

fn Chaos.walk(self, edit heap: Allocator) -> Trace {
  walk(edit heap, @steps, @reaction, @salt, forgets_every: 7)
}

fn Chaos.trace(self, choices: [Choice]) -> Trace {
  var heap = Allocator.with_choices(0, choices, capacity)
  @walk(edit heap)
}

fn Trace.is_unlucky(self) -> Bool { @digest % 17 == 0 }

fn Trace.failure(self, judges_leaks: Bool) -> Text? {
  if @is_unlucky() { return "chaos" }
  if not judges_leaks or @refusal is none { return none }
  @left.min().map(call => "the block from call {call} is never freed")
}

// The choices of seed 0, for more calls than any walk makes.
fn every_drawn_choice() -> List<Choice> {
  drawn = Quirk.all.filter(quirk => quirk != :refusal)
  List.filled_by(40, call => call).flat_map(call => drawn.map(quirk => Choice { call, quirk }))
}

test "a check passes just if each run that it covers does, and a finding needs each choice" (
  chaos: Chaos,
  refusals: Refusals,
) {
  verdict = check(
    (edit heap) => {
      trace = chaos.walk(edit heap)
      ensure(not trace.is_unlucky(), "chaos")
      if chaos.reaction == :pass_on and trace.refusal is some(refusal) { fail refusal }
    },
    Options { seeds: [0], capacity, refusals },
  )

  heaps = [[], every_drawn_choice()]
  judges_leaks = heaps.all(choices => chaos.trace(choices).left.is_empty())
  runs = heaps + heaps.flat_map(choices => {
    covered = copy chaos.trace(choices).requests.first_items(refusals)
    covered.map(call => choices + [Choice { call, quirk: :refusal }])
  })

  first_failed = runs.first_where(choices => chaos.trace(choices).failure(judges_leaks) is not none)
  expect (verdict == :passed) == (first_failed is none)
  failed = first_failed else return
  expect (verdict == :fails_anyway("chaos")) == failed.is_empty()
  if failed.is_empty() { return }

  finding = finding_of(verdict)
  expect finding.choices().all(choice => failed.has(choice))
  expect chaos.trace(finding.choices()).failure(judges_leaks) == finding.failure
  for dropped in finding.choices() {
    others = finding.choices().filter(choice => choice != dropped)
    expect chaos.trace(others).failure(judges_leaks) is none
  }
}
