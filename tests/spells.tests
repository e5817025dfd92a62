// Tests that fail in spells, for a reason that has nothing to do with the heap.
import awkward { Allocator, Options, check, ensure }
import random

const refusing = Options { refusals: 1000 }

port Service {
  // Each run asks this once.
  is_up() -> Bool
}

// It's down for `length` runs in a row. Runs are numbered from 1.
shared type Outage { first: Int, length: Int, runs: Int = 0 }

Outage is Service {
  fn is_up(edit self) -> Bool {
    @runs += 1
    not (@first <= @runs < @first + @length)
  }
}

shared type Unsteady { rng: random.Rng, is_down: Bool = false }

Unsteady is Service {
  fn is_up(edit self) -> Bool {
    if @rng.below(if @is_down { 6 } else { 100 }) == 0 { @is_down = not @is_down }
    not @is_down
  }
}

fn needs_the_service(edit heap: Allocator, block_count: Int) {
  ensure(Service.is_up(), "the service is down")
  for _ in 0..block_count { heap.free(heap.allocate(8)) }
}

test "an outage that starts with the first refusal isn't blamed on it"
    with Service = Outage { first: 18, length: 6 } {
  expect check((edit heap) => needs_the_service(edit heap, 1), refusing)
    == :unrepeatable("the service is down")
}

test "of 1,000 checks with a service that comes and goes, five at most give a finding" {
  set_time_limit(120s)
  var findings = 0
  for seed in 0..1000 {
    with Service = Unsteady { rng: random.new(seed) } {
      verdict = check((edit heap) => needs_the_service(edit heap, 500), refusing)
      if verdict is :exposed(_) { findings += 1 }
    }
  }

  expect findings <= 5
}
