// Tests that fail by chance or in spells, for a reason that has nothing to do with the heap.
import awkward { Allocator, Options, Unmet, check, ensure }
import random
import sim
import ./helpers { FakeJournal, Journal, probes_by_junk }
import ./verdicts { refusing, small_memory }

port Service {
  // Each run asks this once.
  is_up() -> Bool
}

// It's down for `length` runs in a row. Runs are numbered from 1.
shared type Outage { first: Int, length: Int, runs: Int = 0 }

Outage is Service {
  fn is_up(edit self) -> Bool {
    @runs += 1
    not (@first <= @runs < @first + @length)
  }
}

shared type Unsteady { rng: random.Rng, is_down: Bool = false }

Unsteady is Service {
  fn is_up(edit self) -> Bool {
    if @rng.below(if @is_down { 6 } else { 100 }) == 0 { @is_down = not @is_down }
    not @is_down
  }
}

fn needs_the_service(edit heap: Allocator, block_count: Int) {
  ensure(Service.is_up(), "the service is down")
  for _ in 0..block_count { heap.free(heap.allocate(8)) }
}

test "an outage that starts with the first refusal isn't blamed on it"
    with Service = Outage { first: 18, length: 6 } {
  expect check((edit heap) => needs_the_service(edit heap, 1), refusing)
    == :unrepeatable("the service is down")
}

test "no short outage gets a verdict that names choices, wherever it starts" {
  options = each(Options {}, refusing)
  for first in 1..=60 {
    for length in 1..=60 {
      with Service = Outage { first, length } {
        verdict = check((edit heap) => needs_the_service(edit heap, 1), options)
        expect verdict is :passed | :fails_anyway(_) | :unrepeatable(_)
      }
    }
  }
}

// How a run ends while the service is down.
type Symptom = failure | panicking | too_much_memory | lack_of_capacity

fn suffers_outages(edit heap: Allocator, symptom: Symptom) {
  needs_the_service(edit heap, 2) catch Unmet(unmet) {
    match symptom {
      :failure => fail unmet
      :panicking => panic("the service is down")
      :too_much_memory => {
        var backlog = List<u8>()
        backlog.reserve(8 << 20)
      }
      :lack_of_capacity => _ = heap.allocate(2 << 30)
    }
  }
}

test "no outage gets a verdict that names choices, however long it is, and however runs fail" {
  sim.allow_panics(1000)
  options = Options { ..refusing, seeds: [0, 1], limits: small_memory.limits }

  // The check has nine runs if they all pass, and the longest outage outlasts any search.
  symptom = each(Symptom.all)
  with Service = Outage { first: each(1..=9), length: each(1, 2, 5, 6, 7, 10, 11, 12, 1000) } {
    verdict = check((edit heap) => suffers_outages(edit heap, symptom), options)
    expect verdict is :fails_anyway(_) | :unrepeatable(_)
  }
}

test "of 1,000 checks with a service that comes and goes, five at most give a finding" {
  set_time_limit(120s)
  var findings = 0
  for seed in 0..1000 {
    with Service = Unsteady { rng: random.new(seed) } {
      verdict = check((edit heap) => needs_the_service(edit heap, 500), refusing)
      if verdict is :exposed(_) { findings += 1 }
    }
  }

  expect findings <= 5
}

test "a test that fails on just some of its runs isn't blamed on a choice"
    with Journal = FakeJournal {} {
  (period, is_once) = (each(2..12), each(false, true))
  verdict = check((edit heap) => {
    for _ in 0..20 { _ = heap.allocate(8) }
    runs = Journal.record([])
    ensure(if is_once { runs != period } else { runs % period != 0 }, "flaky")
  })

  expect "{verdict}" == "fails, but not repeatably: flaky"
}

test "a check ends soon if a test fails twice by chance, and then never again"
    with Journal = FakeJournal {} {
  verdict = check((edit _heap) => {
    runs = Journal.record([])
    expect runs < 200
    ensure(runs != 2 and runs != 30, "flaky")
  })

  expect verdict == :unrepeatable("flaky")
}

test "a test that fails just once after a refusal isn't blamed on it"
    with Journal = FakeJournal {} {
  fluke = each(3..=7)
  verdict = check(
    (edit heap) => {
      ensure(Journal.record(probes_by_junk(edit heap)) != fluke, "flaky")
    },
    Options { ..refusing, seeds: [0] },
  )

  expect verdict == :unrepeatable("flaky")
}
