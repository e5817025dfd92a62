// What a check says when a run goes over a limit on time or memory.
import awkward { Allocator, Options, check }
import sim
import tasks

fn with_memory(bytes: Int) -> Options { Options { limits: tasks.Limits { memory: bytes } } }

// It keeps to the contract.
fn resizes(edit heap: Allocator, times: Int) {
  var block = heap.allocate(8)
  for i in 0..times {
    block = heap.resize(block, if i % 2 == 0 { 8 } else { 16 })
  }

  heap.free(block)
}

test "correct code that meets a limit on memory isn't said to assume anything" {
  sim.allow_panics(1000)
  verdict = check((edit heap) => resizes(edit heap, 2000), with_memory(64 << 10))
  expect verdict != :passed
  expect not "{verdict}".contains("assumes")
}
