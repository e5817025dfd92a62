// What a check says when a run goes over a limit on time or memory.
import awkward { Allocator, Options, check }
import sim
import tasks
import ./model { Step, capacity, follow }

fn with_memory(bytes: Int) -> Options { Options { limits: tasks.Limits { memory: bytes } } }

// It keeps to the contract.
fn resizes(edit heap: Allocator, times: Int) {
  var block = heap.allocate(8)
  for i in 0..times {
    block = heap.resize(block, if i % 2 == 0 { 8 } else { 16 })
  }

  heap.free(block)
}

test "correct code that meets a limit on memory isn't said to assume anything" {
  sim.allow_panics(1000)
  verdict = check((edit heap) => resizes(edit heap, 2000), with_memory(64 << 10))
  expect verdict != :passed
  expect not "{verdict}".contains("assumes")
}

type Resource = memory | cpu

// Never ends, unless a limit stops it.
fn exhaust(resource: Resource) {
  var hoard = List<List<u8>>()
  loop {
    if resource == :memory { hoard.push(List.filled(1 << 18, u8(1))) }
  }
}

// Where the code is when the limit stops it.
type Place = own_task | subtask | isolated_call

test "no assumption is named, whichever limit stops the code, and wherever" {
  sim.allow_panics(100)
  (resource, place) = (each(Resource.all), each(Place.all))
  verdict = check(
    (edit heap) => {
      if heap.load(heap.allocate(8)) == 0 { return }
      match place {
        :own_task => exhaust(resource)
        :subtask => tasks.each_index(2, _ => exhaust(resource))
        :isolated_call => tasks.isolated(() => exhaust(resource))
      }
    },
    Options { limits: tasks.Limits { cpu: :total(50ms), memory: 1 << 20 } },
  )

  expect verdict != :passed
  expect not "{verdict}".contains("assumes")
}

type Steps = List<Step> where it.size <= 8
type Rounds = Int where 1 <= it <= 400
type Kibibytes = Int where 1 <= it <= 128

test "code that keeps to the contract is never blamed, whatever its limit on memory" (
  seed: Int,
  steps: Steps,
  rounds: Rounds,
  limit: Kibibytes,
) {
  sim.allow_panics(1000)
  verdict = check(
    (edit heap) => {
      for _ in 0..rounds {
        resizes(edit heap, 2)
        follow_and_free(edit heap, steps)
      }
    },
    Options { seeds: [0, seed], capacity, limits: tasks.Limits { memory: limit << 10 } },
  )

  expect verdict == :passed or "{verdict}".contains("the work ran out of memory")
  expect not "{verdict}".contains("assumes")
}

fn follow_and_free(edit heap: Allocator, steps: [Step]) {
  _ = follow(edit heap, steps + List.filled(steps.size, Step.free(0)))
}
