// A test allocator that uses every freedom its contract allows, and then isolates the choices that
// break a test.

pub module

import tasks
import ./allocator { default_capacity }
import ./blame { confirm, is_confirmed, narrow_down }
import ./memory
import ./plan { Suspects }
import ./runner { Setup, run }
import ./search
import ./space
import ./verdict

pub type Allocator = allocator.Allocator
pub type Call = allocator.Call
pub type Capacity = allocator.Capacity
pub type OutOfMemory = allocator.OutOfMemory
pub type Address = space.Address
pub type Misuse = space.Misuse
pub type Ending = space.Ending
pub type Choice = plan.Choice
pub type Quirk = plan.Quirk
pub type Verdict = verdict.Verdict
pub type Finding = verdict.Finding
pub type Overrun = verdict.Overrun
pub type Culprit = verdict.Culprit
pub type Canceled = runner.Canceled

pub data Options {
  // The test is run with each of these, until it fails.
  seeds: List<Int> = List.filled_by(16, seed => seed),
  capacity: Capacity = default_capacity,
  // Limits on each run. With one on CPU time, a test that loops forever gets `:over_limit`. They
  // count the allocator's own work, so leave plenty of room, or a correct test may get that too.
  // If `memory` isn't set, it's 2 GiB more than the capacity.
  limits: tasks.Limits = tasks.Limits {},
  // How many of the test's requests to refuse on each heap, one at a time and from the first.
  refusals: Int = 0,
} where not seeds.is_empty() and refusals >= 0

fn Options.limits_on_run(self) -> tasks.Limits {
  if @limits.memory != tasks.Limits {}.memory { return @limits }
  tasks.Limits { ..@limits, memory: memory.default_limit(@capacity) }
}

// The failure of `ensure`.
pub data Unmet { message: Text }

Unmet is Shown {
  fn text(self) -> Text { @message }
}

// Fails unless the condition holds. Use it in place of `expect` inside `check`, since an `expect`
// would end the whole test before its cause could be found.
pub fn ensure(condition: Bool, message: Str) fails Unmet {
  if not condition { fail Unmet { message } }
}

// Runs a test on a normal heap, and then on awkward ones. If one of those makes it fail, this runs
// it again with more and more choices returned to normal, and reports the ones that it still needs.
// If they all pass, it goes on to refuse the requests that `options.refusals` covers.
//
// A run fails if `subject` fails, panics, aborts its task or goes over a limit. But passing on the
// failure of a refused request isn't a failure. Leaving a block live after one is, unless the test
// also leaves one when nothing is refused.
pub fn check<E: Shown>(
  subject: concurrent fn(edit Allocator) fails E | OutOfMemory | tasks.StopReport,
  options: Options = Options {},
) -> Verdict fails Canceled uses tasks {
  claim before run(_, used, heap) {
    heap.capacity == options.capacity
      and used.limits == tasks.Limits { ..options.limits, memory: used.limits.memory }
  }

  // Every run has a limit on memory, which is the caller's own if there is one.
  claim before run(_, used, _) {
    is_set = options.limits.memory != Size.max_items()
    used.limits.memory == if is_set { options.limits.memory } else { options.capacity + (2 << 30) }
  }

  // Going over a limit may be the allocator's doing, so `is_confirmed` keeps it out of a finding.
  claim if succeeds and result.finding() is some(finding) {
    options.seeds.has(finding.seed)
      and (is_confirmed(result, finding.seed, options.capacity)
        or is_seeds_overrun(result, finding.seed, options.capacity))
  }

  claim if succeeds and result is :over_limit(overrun) and overrun.culprits.is_empty() {
    search.isolate(max_choices: 3) returned :too_many
  }

  // A verdict has more than three choices only if the seed's run had a failure of its own.
  claim if succeeds and result.finding() is some(finding) {
    finding.culprits.size <= 3 or any refused_call: Size? {
      had_own_failure(Allocator.seeded(finding.seed, refused_call, options.capacity))
    }
  }

  claim if succeeds {
    match result {
      :fails_anyway(failure) => failed_on(Allocator.normal(options.capacity), failure)
      else => passed_on(Allocator.normal(options.capacity))
    }
  }

  claim if succeeds and result is :passed {
    every seed in options.seeds { passed_on(Allocator(seed, options.capacity)) }
  }

  // Each request that the check covers was refused in a run that passed.
  claim if succeeds and result is :passed {
    any run(_, _, given) returned :passed(calls, _) {
      identical(given, Allocator.normal(options.capacity)) and every index in 0..calls.size {
        if is_covered(calls, index, options.refusals) {
          passed_with_just(Choice { call: index + 1, quirk: :refusal }, options.capacity)
        }
      }
    }
  }

  claim if succeeds and result is :passed {
    every seed in options.seeds {
      any run(_, _, given) returned :passed(calls, _) {
        identical(given, Allocator(seed, options.capacity)) and every index in 0..calls.size {
          if is_covered(calls, index, options.refusals) {
            passed_on(Allocator.seeded(seed, index + 1, options.capacity))
          }
        }
      }
    }
  }

  // Nothing is refused unless that's asked for, or before the test has passed without it.
  claim before run(_, _, heap) {
    heap.never_refuses()
      or (options.refusals > 0
        and passed_on(Allocator.normal(options.capacity))
        and every seed in options.seeds { passed_on(Allocator(seed, options.capacity)) })
  }

  // A run refuses one call at most.
  claim before run(_, _, heap) {
    every call: Size {
      if heap.refuses(call) { heap.refuses_only(call) }
    }
  }

  // A run fails before any choices are confirmed, which `confirm` relies on.
  claim before confirm(_, _, _, _) { run returned :failed(_) }

  // Code that never fails is never accused.
  claim if succeeds { (result is :passed) == run never returned :failed(_) }

  capacity = options.capacity
  plain = Setup { capacity, limits: options.limits_on_run(), leaks: :ignored }
  surveying = Setup { ..plain, leaks: if options.refusals > 0 { :noted } else { :ignored } }
  normal = match run(subject, surveying, Allocator.normal(capacity)) {
    :passed(calls, cleans_up) => Survey {
      requests: first_requests(calls, options.refusals),
      cleans_up,
    }
    :failed(failure) => return :fails_anyway(failure.text)
  }

  var seeded = List<Survey>()
  for index, seed in options.seeds {
    invariant seeded.size == index
    invariant every done in 0..index {
      was_surveyed(Allocator(options.seeds[done], capacity), seeded[done], options.refusals)
    }

    match run(subject, surveying, Allocator(seed, capacity)) {
      :passed(calls, cleans_up) =>
        seeded.push(Survey { requests: first_requests(calls, options.refusals), cleans_up })
      :failed(failure) => return narrow_down(subject, plain, Suspects { seed }, failure)
    }
  }

  // Some tests never clean up, and a refusal isn't to blame for that.
  always_cleans_up = normal.cleans_up and seeded.all(survey => survey.cleans_up)
  refusing = Setup { ..plain, leaks: if always_cleans_up { :judged } else { :ignored } }
  for at, call in normal.requests {
    invariant every done in normal.requests[..at] {
      passed_with_just(Choice { call: done, quirk: :refusal }, capacity)
    }

    choices = [Choice.refusal(call)]
    heap = Allocator.with_choices(0, choices, capacity)
    :failed(failure) = run(subject, refusing, heap) else continue

    // There's only one choice, so there's nothing to narrow down.
    return confirm(subject, refusing, options.seeds[0], choices) else :unrepeatable(failure.text)
  }

  for index, seed in options.seeds {
    invariant every done in 0..index {
      every call in seeded[done].requests {
        passed_on(Allocator.seeded(options.seeds[done], call, capacity))
      }
    }

    for at, call in seeded[index].requests {
      invariant every done in seeded[index].requests[..at] {
        passed_on(Allocator.seeded(seed, done, capacity))
      }

      heap = Allocator.seeded(seed, call, capacity)
      :failed(failure) = run(subject, refusing, heap) else continue
      return narrow_down(subject, refusing, Suspects { seed, refused_call: call }, failure)
    }
  }

  :passed
}

// What a run with nothing refused shows: the numbers of the requests to refuse on its heap, and
// whether the test frees all of its blocks there.
data Survey { requests: List<Size>, cleans_up: Bool }

// Returns the numbers of the first `count` requests among these calls.
fn first_requests(calls: [Call], count: Int) -> List<Size> {
  require count >= 0
  claim lists_covered(result, calls, count)

  var numbers = List<Size>()
  for index, call in calls {
    invariant numbers.size == calls[..index].count(done => done is not :free(_))
      and numbers.size <= count

    if numbers.size >= count { break }
    if call.requested_size() is not none { numbers.push(index + 1) }
  }

  numbers
}

// The definitions below are only for claims.

spec fn passed_on(heap: Allocator) -> Bool {
  any run(_, _, given) returned :passed(_, _) { identical(given, heap) }
}

// Whether the call at this index is one of the first `count` requests.
spec fn is_covered(calls: [Call], index: Int, count: Int) -> Bool {
  calls[index] is not :free(_) and calls[..index].count(call => call is not :free(_)) < count
}

spec fn was_surveyed(heap: Allocator, survey: Survey, count: Int) -> Bool {
  any run(_, _, given) returned :passed(calls, _) {
    identical(given, heap) and lists_covered(survey.requests, calls, count)
  }
}

spec fn lists_covered(numbers: [Size], calls: [Call], count: Int) -> Bool {
  numbers.size <= count
    and every index in 0..calls.size { numbers.has(index + 1) == is_covered(calls, index, count) }
}

spec fn passed_with_just(choice: Choice, capacity: Capacity) -> Bool {
  any run(_, _, given) returned :passed(_, _) { given.is_new_with(0, [choice], capacity) }
}

spec fn failed_on(heap: Allocator, text: Text) -> Bool {
  any run(_, _, given) returned :failed(failure) { identical(given, heap) and failure.text == text }
}

spec fn had_own_failure(heap: Allocator) -> Bool {
  any run(_, _, given) returned :failed(failure) {
    identical(given, heap) and failure.cause == :own
  }
}

// Whether a verdict names no choices, and has the failure with which this seed's own heap went over
// a limit or its capacity, along with that run's refusal.
spec fn is_seeds_overrun(given: Verdict, seed: Int, capacity: Capacity) -> Bool {
  given is :over_limit(overrun)
    and overrun.seed == seed
    and overrun.capacity == capacity
    and overrun.culprits.is_empty()
    and any run(_, _, heap) returned :failed(failure) {
      identical(heap, Allocator.seeded(seed, overrun.refused_call, capacity))
        and failure.text == overrun.failure
        and failure.cause != :own
    }
}
