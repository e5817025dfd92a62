// Times the allocator and a check on a million blocks.
import awkward { Allocator, check, ensure }

const block_count = 1_000_000

// Makes three million calls. It forgets to set one block, if it's told to.
fn churn(edit heap: Allocator, forgotten: Int?) {
  blocks = List.filled_by(block_count, i => {
    block = heap.allocate(48)
    if i != forgotten { heap.store(block, 0) }
    block
  })

  for block in blocks {
    trimmed = heap.resize(block, 16)
    ensure(heap.load(trimmed) == 0, "a count didn't start at 0")
    heap.free(trimmed)
  }
}

fn time<E>(title: Str, work: fn() -> Text fails E) {
  start = Clock.monotonic()
  outcome = work()
  Console.print("{title}, in {Clock.monotonic() - start}: {outcome}")
}

fn main() {
  for (title, start) in [("Normal", Allocator.normal()), ("Awkward", Allocator(0))] {
    time(title, () => {
      var heap = copy start
      churn(edit heap, none)
      "{heap.calls.size} calls"
    })
  }

  time("The largest block", () => {
    var heap = Allocator(0, capacity: 1 << 31)
    block = heap.allocate(1 << 31, alignment: 1 << 29)
    "its last byte is {heap.bytes(block + (1 << 31) - 1, 1)[0]}"
  })

  time("Correct code", () => "{check((edit heap) => churn(edit heap, none))}")
  time("One forgotten block", () => "{check((edit heap) => churn(edit heap, 765_432))}")
}
