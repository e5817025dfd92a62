// A test allocator that uses every freedom its contract allows, and then isolates the choices that
// break a test.

pub module

import tasks
import ./allocator { default_capacity }
import ./plan { Plan }
import ./search
import ./space
import ./verdict

pub type Allocator = allocator.Allocator
pub type Call = allocator.Call
pub type Capacity = allocator.Capacity
pub type OutOfMemory = allocator.OutOfMemory
pub type Address = space.Address
pub type Misuse = space.Misuse
pub type Ending = space.Ending
pub type Choice = plan.Choice
pub type Quirk = plan.Quirk
pub type Verdict = verdict.Verdict
pub type Finding = verdict.Finding
pub type Culprit = verdict.Culprit

// With this many repeats, a test that fails at random gets a finding once in 1,024 checks at most.
const confirmations = 5

pub data Options {
  // The test is run with each of these, until it fails.
  seeds: List<Int> = List.filled_by(16, seed => seed),
  capacity: Capacity = default_capacity,
  // Limits on each run. With one on CPU time, a test that loops forever counts as failing. Leave
  // plenty of room, or a correct test may be stopped too.
  limits: tasks.Limits = tasks.Limits {},
} where not seeds.is_empty()

// A check was canceled, or the program began to shut down, before it had a verdict.
pub data Canceled {}

// The failure of `ensure`.
pub data Unmet { message: Text }

Unmet is Shown {
  fn text(self) -> Text { @message }
}

// Fails unless the condition holds. Use it in place of `expect` inside `check`, since an `expect`
// would end the whole test before its cause could be found.
pub fn ensure(condition: Bool, message: Str) fails Unmet {
  if not condition { fail Unmet { message } }
}

// Runs a test on a normal heap, and then on awkward ones. If one of those makes it fail, this runs
// it again with more and more choices returned to normal, and reports the ones that it still needs.
//
// A run fails if `subject` fails, panics or goes over a limit.
pub fn check<E: Shown>(
  subject: concurrent fn(edit Allocator) fails E,
  options: Options = Options {},
) -> Verdict fails Canceled uses tasks {
  if run(subject, Plan(0, 0, []), options) is :failed(failure) { return :fails_anyway(failure) }

  for seed in options.seeds {
    :failed(failure) = run(subject, Plan(seed, Int.max_value(), []), options) else continue
    positions = search.isolate(
      (end, kept) => run(subject, Plan(seed, end, kept), options) is :failed(_)
    ) else return :unrepeatable(failure)
    finding = confirm(subject, seed, positions, options) else return :unrepeatable(failure)
    return :exposed(finding)
  }

  :passed
}

type Run = passed(List<Call>) | failed(Text)

fn run<E: Shown>(
  subject: concurrent fn(edit Allocator) fails E,
  plan: Plan,
  options: Options,
) -> Run {
  outcome = tasks.isolated(limits: options.limits, () => {
    var heap = Allocator.following(plan, options.capacity)
    subject(edit heap) catch failure { return Run.failed("{failure}") }
    Run.passed(heap.calls)
  }) catch tasks.StopReport(stop) {
    match stop.reason {
      :panic | :memory | :cpu => Run.failed("{stop}")
      :canceled | :shutdown => fail Canceled {}
    }
  }

  // A test whose waits were cut short may have failed for that reason alone.
  if tasks.is_canceled() { fail Canceled {} }
  outcome
}

// Returns none if a run passes where another failed. The repeats are back to back, so that a test
// which fails on every nth run can't fall in step with them.
fn run_repeatedly<E: Shown>(
  subject: concurrent fn(edit Allocator) fails E,
  plan: Plan,
  options: Options,
) -> Run? {
  first = run(subject, plan, options)
  for _ in 1..confirmations {
    if (run(subject, plan, options) is :failed(_)) != (first is :failed(_)) { return none }
  }

  first
}

// Returns a finding only if the test repeatably fails with these choices, and passes without each.
fn confirm<E: Shown>(
  subject: concurrent fn(edit Allocator) fails E,
  seed: Int,
  positions: [Int],
  options: Options,
) -> Finding? {
  if positions.is_empty() { return none }
  :failed(failure) = try run_repeatedly(subject, Plan(seed, 0, positions), options) else return none

  var culprits = List<Culprit>()
  for index, position in positions {
    others = search.without(positions, index)
    :passed(calls) = try run_repeatedly(subject, Plan(seed, 0, others), options) else return none

    // This run was the same as the failing one up to the choice, so it made the same call there.
    choice = Choice.at(position)
    culprits.push(Culprit { choice, call: calls.get(choice.call - 1) })
  }

  Finding { seed, capacity: options.capacity, culprits, failure }
}
