// Runs a test once, and judges whether that run passed.
import tasks
import ./allocator { Allocator, Call, Capacity, OutOfMemory }

// A check was canceled, or the program began to shut down, before it had a verdict.
pub data Canceled {}

// The test that's being checked. A closure can't be stored, so this can't be part of a Setup.
pub type Subject<E> = concurrent fn(edit Allocator) fails E | OutOfMemory | tasks.StopReport

// What the runs in one stage of a check have in common.
pub data Setup { capacity: Capacity, limits: tasks.Limits, leaks: Leaks }

// What a run does about a block that the test leaves live. Looking for one takes time.
pub type Leaks =
  | ignored
  // The run says whether the test cleans up.
  | noted
  // The run fails, if a request was refused in it.
  | judged

// `cleans_up` is only true if leaks are noted.
pub type Run = passed(calls: List<Call>, cleans_up: Bool) | failed(Failure)

pub data Failure { text: Text, cause: Cause }

pub type Cause =
  // The test failed, panicked, aborted its task or leaked.
  | own
  // A limit on time or memory stopped it. Words can't show that, since a test may fail with any.
  | limit
  // It passed on a lack of capacity. That's known by its words, since it may pass on just those.
  | capacity

// Runs the test on a copy of a heap, in a task of its own.
internal fn run<E: Shown>(subject: Subject<E>, setup: Setup, heap: Allocator) -> Run {
  outcome = tasks.isolated(
    setup.limits,
    () => judge(subject, heap, setup.leaks),
  ) catch tasks.StopReport(stop) {
    // A test that gives up by itself also stops as `:canceled`. A real cancel is caught below.
    if stop.reason == :shutdown { fail Canceled {} }
    Run.failed(Failure.of_stop(stop))
  }

  // A test whose waits were cut short may have failed for that reason alone.
  if tasks.is_canceled() { fail Canceled {} }
  outcome
}

// Calls the test, and judges how it ended. That's part of the isolated task, since putting a
// failure into words runs the test's own code.
fn judge<E: Shown>(subject: Subject<E>, given: Allocator, leaks: Leaks) -> Run {
  var heap = copy given
  {
    // If the test has an isolated call of its own, the run's limit on memory may stop just that.
    subject(edit heap) catch tasks.StopReport(stop) { return :failed(Failure.of_stop(stop)) }
  } catch failure {
    // The failure's type may have been hidden or changed, and then only its words show a refusal.
    text = "{failure}"
    is_passed_on = given.may_refuse()
      and (failure is OutOfMemory { capacity: none, .. } or has_refusals_words(text, heap))
    if not is_passed_on { return :failed(Failure.of_words(text, given.capacity)) }
  }

  judge_leaks(heap, leaks)
}

fn judge_leaks(take heap: Allocator, leaks: Leaks) -> Run {
  if leaks == :judged and not heap.refusals().is_empty() and heap.oldest_block() is some(call) {
    return :failed(Failure { text: "the block from call {call} is never freed", cause: :own })
  }

  // The test may have swapped in a heap of its own making. If that refused a block, the run doesn't
  // show what the test does when it gets them all.
  cleans_up = leaks == :noted and heap.oldest_block() is none and not heap.has_refused_a_block()
  :passed(heap.calls, cleans_up)
}

fn Failure.of_stop(stop: tasks.StopReport) -> Failure {
  cause: Cause = match stop.reason {
    :memory | :cpu => :limit
    :panic | :canceled | :shutdown => :own
  }

  Failure { text: "{stop}", cause }
}

fn Failure.of_words(take text: Text, capacity: Capacity) -> Failure {
  cause: Cause = if has_out_of_memory_words(text, capacity) { :capacity } else { :own }
  Failure { text, cause }
}

// Whether a failure has the words of a refusal on this heap. If the heap has refused nothing, a
// copy of it may have, and that could have been for any size.
fn has_refusals_words(text: Str, heap: Allocator) -> Bool {
  refusals = heap.refusals()
  if not refusals.is_empty() { return refusals.any(refusal => "{refusal}" == text) }
  has_out_of_memory_words(text, capacity: none)
}

// Whether a failure has the words of an `OutOfMemory` with this capacity, and of any size.
fn has_out_of_memory_words(text: Str, capacity: Capacity?) -> Bool {
  text.words().any(word => {
    size = word.replace(",", "").to_int() else return false
    size >= 0 and "{OutOfMemory { size, capacity }}" == text
  })
}
