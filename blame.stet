// Finds the choices that are to blame for a failed run, and confirms them.
import ./allocator { Allocator, Call, Capacity }
import ./plan { Choice, Suspects }
import ./runner { Failure, Run, Setup, Subject, run }
import ./search
import ./verdict { Culprit, Finding, Overrun, Verdict }

// With this many repeats, a test whose runs fail at random, and independently, gets a finding once
// in 1,024 checks at most.
const confirmations = 5

// A limit or a capacity that takes more choices than this to reach was probably filled bit by bit.
// Listing them all could take thousands of runs, and wouldn't point at any one call.
const max_choices_to_exhaust = 3

// Returns the verdict on a failure on a seed's own heap, which may have had one call refused.
internal fn narrow_down<E: Shown>(
  subject: Subject<E>,
  setup: Setup,
  suspects: Suspects,
  failure: Failure,
) -> Verdict {
  claim if succeeds { result is not :passed }
  claim if succeeds and result is :exposed(_) | :over_limit(_) {
    is_confirmed(result, suspects.seed, setup.capacity)
      or (failure.cause != :own
        and result == :over_limit(Overrun.stopped_early(suspects, setup.capacity, failure.text)))
  }

  claim before run(_, used, heap) {
    used == setup and heap.capacity == setup.capacity and heap.refuses_only(suspects.refused_call)
  }

  max_choices: Size? = if failure.cause == :own { none } else { max_choices_to_exhaust }
  outcome = search.isolate(max_choices, (end, kept) => {
    heap = Allocator.following(suspects.plan(end, kept), setup.capacity)
    run(subject, setup, heap) is :failed(_)
  })

  match outcome {
    :found(ranks) => {
      choices = ranks.map(rank => suspects.at(rank))
      confirm(subject, setup, suspects.seed, choices) else :unrepeatable(failure.text)
    }
    :too_many => :over_limit(Overrun.stopped_early(suspects, setup.capacity, failure.text))
    :unrepeatable => :unrepeatable(failure.text)
  }
}

// Returns a verdict only if the test repeatably fails with these choices, and passes without each.
internal fn confirm<E: Shown>(
  subject: Subject<E>,
  setup: Setup,
  seed: Int,
  choices: [Choice],
) -> Verdict? {
  claim if succeeds and result is some(given) {
    is_confirmed(given, seed, setup.capacity) and choice_count(given) == choices.size
  }

  claim before run(_, used, heap) {
    used == setup and heap.capacity == setup.capacity and every call: Size {
      if heap.refuses(call) { choices.has(Choice { call, quirk: :refusal }) }
    }
  }

  // A run passes between the failure that led here and those that confirm it. So one spell of
  // failures can't account for both.
  claim before run_repeatedly(_, _, _) { run returned :passed(_, _) }

  if choices.is_empty() { return none }
  if run(subject, setup, Allocator.normal(setup.capacity)) is :failed(_) { return none }

  with_all = Allocator.with_choices(seed, choices, setup.capacity)
  :failed(failure) = try run_repeatedly(subject, setup, with_all) else return none

  var culprits = List<Culprit>()
  for index, choice in choices {
    invariant culprits.map(culprit => culprit.choice) == choices[..index]
    invariant every done in 0..index {
      kept_passing_with(seed, choices.without(done), setup.capacity)
    }

    with_others = Allocator.with_choices(seed, search.without(choices, index), setup.capacity)
    :passed(calls, _) = try run_repeatedly(subject, setup, with_others) else return none

    // This run was the same as the failing one up to the choice, so it made the same call there.
    culprits.push(Culprit { choice, call: call_with(choice, calls) })
  }

  finding = Finding { seed, capacity: setup.capacity, culprits, failure: failure.text }
  if failure.cause == :limit { :over_limit(Overrun.confirmed(finding)) } else { :exposed(finding) }
}

// Returns the first of five runs, or none if one passes where another failed. The repeats are back
// to back, so that a test which fails on every nth run can't fall in step with them.
fn run_repeatedly<E: Shown>(subject: Subject<E>, setup: Setup, heap: Allocator) -> Run? {
  claim before run(_, _, given) { identical(given, heap) }
  claim if succeeds {
    (result is none) == (run returned :passed(_, _) and run returned :failed(_))
  }

  claim if succeeds and result is some(outcome) { run.calls.size == 5 and run returned outcome }

  first = run(subject, setup, heap)
  for _ in 1..confirmations {
    if (run(subject, setup, heap) is :failed(_)) != (first is :failed(_)) { return none }
  }

  first
}

// Returns the call at which a choice was made, or none if that can only have been on a copy of the
// heap, which numbers its calls alike.
fn call_with(choice: Choice, calls: [Call]) -> Call? {
  call = try calls.get(choice.call - 1)
  if call.can_have(choice.quirk) { call } else { none }
}

// The definitions below are only for claims.

spec fn choice_count(given: Verdict) -> Int { given.finding()?.culprits.size else 0 }

// Whether a verdict names choices of this seed, and the test kept failing on its replay, and kept
// passing without each of them.
internal spec fn is_confirmed(given: Verdict, seed: Int, capacity: Capacity) -> Bool {
  given.finding() is some(finding)
    and finding.seed == seed
    and finding.capacity == capacity
    and kept_failing_on(finding.replay(), finding.failure, is_over_limit: given is :over_limit(_))
    and needs_each(seed, finding.choices(), capacity)
}

spec fn kept_failing_on(heap: Allocator, text: Text, is_over_limit: Bool) -> Bool {
  any run_repeatedly(_, _, given) returned some(:failed(failure)) {
    identical(given, heap) and failure.text == text and (failure.cause == :limit) == is_over_limit
  }
}

spec fn needs_each(seed: Int, choices: [Choice], capacity: Capacity) -> Bool {
  not choices.is_empty()
    and every index in 0..choices.size { kept_passing_with(seed, choices.without(index), capacity) }
}

spec fn kept_passing_with(seed: Int, choices: [Choice], capacity: Capacity) -> Bool {
  any run_repeatedly(_, _, given) returned some(:passed(_, _)) {
    given.is_new_with(seed, choices, capacity)
  }
}
