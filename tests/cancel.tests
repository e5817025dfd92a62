// A check that's canceled, and runs that only look as if it were.
import awkward { Allocator, Canceled, Options, Verdict, check, ensure }
import runtime
import sim
import tasks
import ./verdicts { finding_of, junk_at, overrun_of, small_memory }

test "a check that's canceled gives no verdict" {
  nap = each(700ms, 2s)
  _ = tasks.within(1s, () => {
    expect check((edit _heap) => ensure(tasks.sleep(nap) is :woke, "woken")) fails Canceled {}
  })
}

// Here the run ends in a panic. test/real_limits.stet has one that's stopped for the cancel itself.
test "a run that goes on waiting after a cancel isn't counted as a failure" {
  options = Options { limits: tasks.Limits { stop_after_cancel: 10ms } }
  _ = tasks.within(10ms, () => {
    expect check((edit _heap) => loop { _ = tasks.sleep(1s) }, options) fails Canceled {}
  })
}

test "a test that gives up as if it were canceled is traced, since the check wasn't" {
  sim.allow_panics(100)
  verdict = check((edit heap) => {
    if heap.load(heap.allocate(8)) != 0 { runtime.abort_task(:transient("busy")) }
  })

  expect finding_of(verdict).choices() == [junk_at(1)]
}

type Mishap = failure | inner_cancel | panicking | too_much_memory | transient | permanent

fn suffer(edit heap: Allocator, mishap: Mishap) {
  match mishap {
    :failure => ensure(false, "it failed")
    :inner_cancel => fail Canceled {}
    :panicking => panic("it panicked")
    :too_much_memory => _ = heap.allocate(8 << 20)
    :transient => runtime.abort_task(:transient("busy"))
    :permanent => runtime.abort_task(:permanent("broken"))
  }
}

test "however a run ends, a check gives a verdict unless it was canceled itself" {
  sim.allow_panics(100)
  (mishap, is_canceled) = (each(Mishap.all), each(false, true))

  // The normal run takes a second, so the cancel comes during the first awkward one.
  patience = if is_canceled { 1.5s } else { 1h }
  verdict: Verdict? = tasks.cancel_when(
    () => check((edit heap) => {
      _ = tasks.sleep(1s)
      if heap.load(heap.allocate(8)) != 0 { suffer(edit heap, mishap) }
    }, small_memory),
    () => { _ = tasks.sleep(patience) },
  ) catch Canceled(_) {
    none
  }

  expect (verdict is none) == is_canceled
  given = verdict else return
  if mishap == :too_much_memory {
    expect overrun_of(given).choices() == [junk_at(1)]
  } else {
    expect finding_of(given).choices() == [junk_at(1)]
  }
}
