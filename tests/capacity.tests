// What a check says when a habit fills the heap's capacity.
import awkward { Address, Allocator, Choice, Options, OutOfMemory, Overrun, check, ensure }
import ./helpers { check_generically }
import ./verdicts { is_exposed, junk_at, overrun_of }

// Frees each buffer only if a flag that it never set is zero.
fn pins(edit heap: Allocator, count: Size, size: Size) {
  for _ in 0..count {
    buffer = heap.allocate(size)
    if heap.load(buffer) == 0 { heap.free(buffer) }
  }
}

fn junk_up_to(call: Size) -> List<Choice> { List.filled_by(call, i => junk_at(i + 1)) }

test "a habit that fills the capacity is an overrun, and its replay is the seed's own heap" {
  set_time_limit(120s)
  capacity = 32 << 20
  verdict = check((edit heap) => pins(edit heap, 2000, 1 << 20), Options { capacity })
  expect "{verdict}" == """
    goes over a limit with seed 0: a block of 1048576 bytes doesn't fit in the capacity of 33554432
      the code may be running away, or the limit may be too tight
    """

  var replayed = overrun_of(verdict).replay(), seeded = Allocator(0, capacity)
  expect replayed.capacity == capacity
  for _ in 0..8 {
    block = replayed.allocate(100)
    expect seeded.allocate(100) == block and replayed.bytes(block, 100) == seeded.bytes(block, 100)
  }
}

test "three choices that fill the capacity are a finding" {
  verdict = check((edit heap) => pins(edit heap, 10, 8), Options { capacity: 24 })
  expect is_exposed(verdict, "a block of 8 bytes doesn't fit in the capacity of 24", junk_up_to(3))
}

test "four choices that fill the capacity are an overrun, even through a generic helper" {
  options = Options { capacity: 32 }
  verdict = check((edit heap) => pins(edit heap, 10, 8), options)
  expect verdict is :over_limit(overrun) and overrun.culprits.is_empty()
  expect check_generically((edit heap) => pins(edit heap, 10, 8), options) == verdict
}

test "a lack of capacity that's reworded is searched in full" {
  verdict = check(
    (edit heap) => pins(edit heap, 10, 8) catch OutOfMemory(_) { ensure(false, "full") },
    Options { capacity: 32 },
  )

  expect is_exposed(verdict, "full", junk_up_to(4))
}

test "a test that looks for blocks that are left gets the habit named" {
  set_time_limit(120s)
  verdict = check(
    (edit heap) => {
      pins(edit heap, 2000, 1 << 20)
      ensure(heap.bytes_in_use == 0, "a buffer is left")
    },
    Options { capacity: 32 << 20 },
  )

  expect is_exposed(verdict, "a buffer is left", junk_up_to(1))
}

type Request = allocate | allocate_zeroed | resize

// What a test does with the `OutOfMemory`.
type Passing = as_is | after_cleaning_up | same_words | more_words | another_capacity

// A test that asks for `size` bytes too many if its first `flag_count` blocks are all dirty.
data Glutton {
  flag_count: FlagCount,
  size: Excess,
  request: Request,
  is_on_copy: Bool,
  passing: Passing,
}

type FlagCount = Int where 1 <= it <= 6
type Excess = Int where it > 64

fn Glutton.run(self, edit heap: Allocator) {
  flags = List.filled_by(@flag_count, _ => heap.allocate(8))
  if flags.any(flag => heap.load(flag) == 0) { return }

  var other = copy heap
  edit asked = if @is_on_copy { other } else { heap }
  _ = @ask(edit asked, flags[0]) catch OutOfMemory(lack) {
    if @passing == :after_cleaning_up {
      for flag in flags { asked.free(flag) }
    }

    if @passing is :as_is | :after_cleaning_up { fail lack }
    return ensure(false, @words())
  }
}

fn Glutton.ask(self, edit heap: Allocator, block: Address) -> Address {
  match @request {
    :allocate => heap.allocate(@size)
    :allocate_zeroed => heap.allocate_zeroed(@size)
    :resize => heap.resize(block, @size)
  }
}

fn Glutton.words(self) -> Text {
  start = "a block of {@size} bytes doesn't fit in the capacity of"
  match @passing {
    :as_is | :after_cleaning_up | :same_words => "{start} 64"
    :more_words => "can't load: {start} 64"
    :another_capacity => "{start} 640"
  }
}

test "the search stops just if it needs a fourth choice, and the lack of capacity was passed on" (
  glutton: Glutton,
  is_generic: Bool,
) {
  options = Options { capacity: 64 }
  verdict = if is_generic {
    check_generically((edit heap) => glutton.run(edit heap), options)
  } else {
    check((edit heap) => glutton.run(edit heap), options)
  }

  if glutton.flag_count <= 3 or glutton.passing is :more_words | :another_capacity {
    expect is_exposed(verdict, glutton.words(), junk_up_to(glutton.flag_count))
  } else {
    expect verdict
      == :over_limit(Overrun { seed: 0, capacity: 64, culprits: [], failure: glutton.words() })
  }
}

// Runs out of capacity if it's refused a request after `count` dirty blocks.
fn overreacts(edit heap: Allocator, count: Size) {
  flags = List.filled_by(count, _ => heap.allocate(8))
  _ = heap.allocate(8) catch OutOfMemory(_) {
    if flags.any(flag => heap.load(flag) == 0) { return }
    heap.allocate(65)
  }
}

test "a refusal counts among the choices that fill the capacity, and is in the replay" {
  options = Options { capacity: 64, refusals: 1000 }
  expect check((edit heap) => overreacts(edit heap, 2), options) is :exposed(finding)
    and finding.choices().map(choice => choice.quirk)
      == [:dirty_contents, :dirty_contents, :refusal]

  overrun = overrun_of(check((edit heap) => overreacts(edit heap, 3), options))
  expect overrun.culprits.is_empty() and overrun.refused_call == 4

  var replayed = overrun.replay()
  expect overreacts(edit replayed, 3) fails OutOfMemory { size: 65, capacity: 64 }
}
