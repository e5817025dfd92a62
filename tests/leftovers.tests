// What a block finds at a reused address, once a test has asked for leftovers.
import awkward { Address, Allocator, Choice, Misuse, OutOfMemory, Quirk, check, ensure }
import ./verdicts { finding_of, is_exposed, refusal_at, refusing }

fn keeping(take heap: Allocator = Allocator(0)) -> Allocator {
  heap.keep_leftovers()
  heap
}

fn bytes_of(numbers: [u64]) -> List<u8> { numbers.flat_map(number => copy number.le_bytes()[..]) }

// Returns a new block that holds just these numbers.
fn holding(edit heap: Allocator, numbers: [u64]) -> Address {
  block = heap.allocate(8 * numbers.size)
  heap.write(block, bytes_of(numbers))
  block
}

fn next_block(edit heap: Allocator, size: Int) -> List<u8> {
  copy heap.bytes(heap.allocate(size), size)
}

// Returns the bytes that a call adds to a block with seed 0, on a heap that keeps no leftovers.
fn junk(call: Size, size: Int) -> List<u8> {
  var heap = Allocator(0)
  for _ in 1..call { _ = heap.allocate(0) }
  next_block(edit heap, size)
}

test "freed blocks' bytes come back with their addresses, however often that's asked for" {
  var heap = keeping()
  (first, second) = (holding(edit heap, [1]), holding(edit heap, [2]))
  heap.free(first)
  heap.free(second)
  if each(false, true) { heap.keep_leftovers() }

  expect heap.bytes_in_use == 0 and heap.calls.size == 4
  expect heap.load(first) fails Misuse.stale(_, :freed(3))
  expect next_block(edit heap, 8) == bytes_of([2])
  expect next_block(edit heap, 8) == bytes_of([1])
  expect next_block(edit heap, 8) == junk(call: 7, size: 8)
}

test "an address that was given up before a test asked has no leftovers" {
  var heap = Allocator(0)
  (first, second) = (holding(edit heap, [1]), holding(edit heap, [2]))
  heap.free(first)
  heap.keep_leftovers()
  heap.free(second)

  expect next_block(edit heap, 8) == bytes_of([2])
  expect next_block(edit heap, 8) == junk(call: 6, size: 8)
  expect next_block(edit heap, 8) == junk(call: 7, size: 8)
}

test "only 64 bytes are kept, and they may be zero" {
  var heap = keeping()
  block = heap.allocate(100)
  heap.write(block, [0; 100])
  heap.free(block)
  expect next_block(edit heap, 100) == List.filled(64, u8(0)) + junk(call: 3, size: 100)[64..]
}

test "leftovers that don't fit are gone" {
  var heap = keeping()
  heap.free(holding(edit heap, [7, 9]))
  small = heap.allocate(8)
  expect heap.load(small) == 7

  heap.free(small)
  expect next_block(edit heap, 16) == bytes_of([7]) + junk(call: 5, size: 16)[8..]
}

test "a block that shrinks and moves leaves the bytes that it had before" {
  var heap = keeping()
  block = holding(edit heap, [7, 9])
  expect heap.resize(block, 8) != block
  expect heap.load(block) fails Misuse.stale(_, :moved(2))
  expect heap.allocate(16) == block and heap.bytes(block, 16) == bytes_of([7, 9])
}

test "a block that grows and moves doesn't leave the bytes that it gained" {
  var heap = keeping()
  _ = heap.resize(holding(edit heap, [7]), 32)
  expect next_block(edit heap, 32) == bytes_of([7]) + junk(call: 3, size: 32)[8..]
}

test "a block that moves onto leftovers keeps its own bytes, and gets them where it grew" {
  var heap = keeping()
  (dead, live) = (holding(edit heap, [1, 2, 3]), holding(edit heap, [7]))
  heap.free(dead)

  size = each(4, 8, 16, 32)
  expect heap.resize(live, size) == dead
  expect heap.bytes(dead, size) == (bytes_of([7, 2, 3]) + junk(call: 4, size: 24)[16..])[..size]
}

test "a copy of a heap starts with its leftovers, and goes on keeping its own" {
  var heap = keeping()
  heap.free(holding(edit heap, [7]))
  var other = copy heap
  block = other.allocate(8)
  expect other.load(block) == 7

  other.store(block, 8)
  other.free(block)
  expect next_block(edit other, 8) == bytes_of([8])
  expect next_block(edit heap, 8) == bytes_of([7])
}

fn at(call: Size, quirks: [Quirk]) -> List<Choice> { quirks.map(quirk => Choice { call, quirk }) }

test "a zeroed block is zero, whatever was left at its address" {
  var heap = keeping()
  block = holding(edit heap, [7])
  heap.free(block)
  expect heap.allocate_zeroed(8) == block and heap.load(block) == 0
}

test "a reused block is zero if its contents are normal, whatever was left at its address" {
  var heap = keeping(Allocator.with_choices(0, at(3, [:immediate_reuse])))
  block = holding(edit heap, [7])
  heap.free(block)
  expect heap.allocate(8) == block and heap.load(block) == 0
}

test "growing a block doesn't bring back the leftovers that didn't fit" {
  choices = at(3, [:dirty_contents, :immediate_reuse]) + at(4, [:dirty_contents, :immediate_reuse])
  var heap = keeping(Allocator.with_choices(0, choices))
  heap.free(holding(edit heap, [7, 9]))
  block = heap.resize(heap.allocate(8), 16)
  expect heap.bytes(block, 16) == bytes_of([7]) + junk(call: 4, size: 8)
}

test "leftovers outlast a call that fails, and don't count toward the capacity" {
  choices = at(3, Quirk.all) + at(4, [:dirty_contents, :immediate_reuse])
  var heap = keeping(Allocator.with_choices(0, choices, capacity: 8))
  block = holding(edit heap, [7])
  heap.free(block)

  expect heap.free(block) fails Misuse.stale(_, :freed(2))
  expect heap.allocate(9) fails OutOfMemory { capacity: 8, .. }
  expect heap.allocate(8) fails OutOfMemory { capacity: none, .. }
  expect next_block(edit heap, 8) == bytes_of([7])
}

const magic = 0xC0FFEE

fn trusts_magic(edit heap: Allocator, keeps_leftovers: Bool = true, clears: Bool = false) {
  if keeps_leftovers { heap.keep_leftovers() }
  object = heap.allocate(16)
  heap.store(object, magic)
  if clears { heap.store(object, 0) }
  heap.free(object)
  ensure(heap.load(heap.allocate(16)) != magic, "took a dead object for a live one")
}

test "trusting a leftover magic number is a finding, which fails again on its replay" {
  verdict = check((edit heap) => trusts_magic(edit heap))
  expect "{verdict}" == """
    fails with seed 0: took a dead object for a live one
      call 3, allocate(16, alignment: 8), filled the new bytes with junk
        dirty_contents: the code assumes that fresh memory is zero
      call 3, allocate(16, alignment: 8), reused the address that was last given up
        immediate_reuse: the code assumes that an old address doesn't come back
    """

  var replayed = finding_of(verdict).replay()
  expect trusts_magic(edit replayed) fails awkward.Unmet {
    message: "took a dead object for a live one",
  }
}

test "the same test passes if it clears the number, or doesn't keep leftovers" {
  expect check((edit heap) => trusts_magic(edit heap, clears: true)) == :passed
  expect check((edit heap) => trusts_magic(edit heap, keeps_leftovers: false)) == :passed
}

fn trusts_magic_at(edit heap: Allocator, offset: Int, frees_name: Bool) {
  heap.keep_leftovers()
  (object, name) = (heap.allocate(128), heap.allocate(40))
  heap.store(object + offset, magic)
  heap.free(object)
  if frees_name { heap.free(name) }
  ensure(heap.load(heap.allocate(128) + offset) != magic, "found the number")
}

test "a magic number is only found in the first 64 bytes of the last block to be freed" {
  verdict = check((edit heap) => trusts_magic_at(edit heap, 56, frees_name: false))
  expect is_exposed(verdict, "found the number", at(4, [:dirty_contents, :immediate_reuse]))
  expect check((edit heap) => trusts_magic_at(edit heap, 64, frees_name: false)) == :passed
  expect check((edit heap) => trusts_magic_at(edit heap, 56, frees_name: true)) == :passed
}

fn falls_back_on_allocate(edit heap: Allocator) {
  heap.keep_leftovers()
  object = heap.allocate(16)
  heap.store(object, magic)
  heap.free(object)

  block = heap.allocate_zeroed(16) catch OutOfMemory(_) { heap.allocate(16) }
  number = heap.load(block)
  heap.free(block)
  ensure(number != magic, "found the number")
}

test "a zeroed block that's refused leaves the leftovers for the next request" {
  expect check(falls_back_on_allocate) == :passed

  verdict = check(falls_back_on_allocate, refusing)
  choices = [refusal_at(3)] + at(4, [:dirty_contents, :immediate_reuse])
  expect finding_of(verdict).seed == 0 and is_exposed(verdict, "found the number", choices)
}
