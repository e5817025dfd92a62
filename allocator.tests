test "a normal allocator honors every habit" {
  var heap = Allocator.normal()
  first = heap.allocate(4, alignment: 1)
  expect heap.bytes(first, 4) == [0, 0, 0, 0] and first % 64 == 0

  heap.write(first, "abcd")
  second = heap.allocate(4)
  expect second > first
  expect heap.resize(first, 2) == first and heap.resize(first, 100_000) == first
  expect heap.bytes(first, 4) == ['a', 'b', 0, 0]

  heap.free(second)
  expect heap.allocate(4) > second
}

test "a number reads back as it was stored" (value: Int) {
  var heap = Allocator.normal()
  block = heap.allocate(9)
  heap.store(block + 1, value)
  expect heap.load(block + 1) == value and heap.bytes(block + 1, 8).le_i64(0) == value
  expect heap.store(block + 2, value) fails :out_of_bounds(_, 8)
}

test "a load or a store that's partly outside its block is a breach, and changes nothing" {
  var heap = Allocator.normal()
  block = heap.allocate(9)
  address = block + each(-8, -1, 2, 9)
  expect heap.load(address) fails :out_of_bounds(_, 8)
  expect heap.store(address, -1) fails :out_of_bounds(_, 8)
  expect heap.bytes(block, 9).all(byte => byte == 0)
}

test "bytes can be edited in place, and copied to a range that overlaps them" {
  var heap = Allocator.normal()
  block = heap.allocate(4)
  heap.bytes(block, 4).store_be32(0, 0x01020304)
  heap.write(block + 1, copy heap.bytes(block, 3))
  expect heap.bytes(block, 4) == [1, 1, 2, 3]
}

test "the capacity can be used to the last byte, and going past it changes nothing" {
  var heap = Allocator.normal(capacity: 10)
  block = heap.allocate(6)
  expect heap.allocate(5) fails OutOfMemory { size: 5, capacity: 10 }
  expect heap.resize(block, each(11, Int.max_value())) fails OutOfMemory { .. }
  expect heap.bytes_in_use == 6 and heap.calls.size == 1

  heap.free(heap.resize(block, 10))
  expect heap.bytes_in_use == 0
  expect heap.allocate(10) succeeds
}

test "the capacity is 1 GiB unless it's set, and can be up to 2 GiB" {
  var heap = each(Allocator(), Allocator.normal(), Allocator.with_choices(1, []))
  expect heap.allocate((1 << 30) + 1) fails OutOfMemory { capacity: 1_073_741_824, .. }
  expect Capacity.of(1 << 31) is not none and Capacity.of((1 << 31) + 1) is none
}

test "a bad size or alignment is a breach" {
  var heap = Allocator.normal()
  expect heap.allocate(-1) fails Misuse.bad_size(-1)
  expect heap.resize(heap.allocate(1), Int.min_value()) fails Misuse.bad_size(_)
  expect heap.allocate(1, each(-8, 0, 3, 24, 1 << 30)) fails Misuse.bad_alignment(_)
  expect heap.allocate(1, 1 << 29) % (1 << 29) == 0
}

test "a freed block can't be used, and the Misuse names the call that freed it" {
  var heap = Allocator.normal()
  block = heap.allocate(8)
  heap.free(block)
  expect heap.load(block) fails :stale(_, :freed(2))
  expect heap.free(block) fails :stale(_, :freed(2))
  expect heap.resize(block, 1) fails Misuse.stale(_, :freed(2))
}

fn awkward_at(call: Size, quirk: Quirk, seed: Int = 0) -> Allocator {
  Allocator.with_choices(seed, [Choice { call, quirk }])
}

test "dirty contents leave no zero in a new block" (seed: Int, size: u8) {
  var heap = awkward_at(1, :dirty_contents, seed)
  expect not heap.bytes(heap.allocate(size), size).has(0)
  expect heap.bytes(heap.allocate(size), size).all(byte => byte == 0)
}

test "dirty contents fill only the bytes that a resize adds" {
  var heap = awkward_at(2, :dirty_contents)
  block = heap.resize(heap.allocate(3), 20)
  expect heap.bytes(block, 3) == [0, 0, 0] and not heap.bytes(block + 3, 17).has(0)
}

test "a large block is dirty from end to end, or else clean, whether it's new or has grown" {
  size = each(4096, 4097, 65_543, (1 << 20) + 5)
  is_dirty = each(false, true)
  var heap = if is_dirty { Allocator(0) } else { Allocator.normal() }
  for block in [heap.allocate(size), heap.resize(heap.allocate(0), size)] {
    expect heap.bytes(block, size).count(byte => byte == 0) == if is_dirty { 0 } else { size }
  }
}

test "a zeroed block is never dirty" (seed: Int) {
  var heap = Allocator(seed)
  expect heap.bytes(heap.allocate_zeroed(3), 3) == [0, 0, 0]
}

test "junk differs from seed to seed, and from call to call" {
  var one = awkward_at(1, :dirty_contents, 1), other = Allocator(0)
  words = [one.load(one.allocate(8)), other.load(other.allocate(8)), other.load(other.allocate(8))]
  expect Set.of(words).size == 3
}

test "over the default seeds, each byte of junk takes every value but zero" {
  at = each(0..11)  // These are a whole word, and the bytes after the last whole one.
  var seen = Set<u8>()
  for seed in 0..16 {
    var heap = Allocator(seed)
    for _ in 0..2000 { seen.add(heap.bytes(heap.allocate(11), 11)[at]) }
  }

  expect seen.keys().count(byte => byte != 0) == 255
}

test "minimal alignment gives what was asked, and no more" (seed: Int) {
  for power in 0..=29 {
    var heap = awkward_at(1, :minimal_alignment, seed)
    expect heap.allocate(1, 1 << power).trailing_zeros() == power
  }
}

test "unless they're given, the seed is 0 and the alignment is 8" {
  var heap = Allocator(), explicit = Allocator(0)
  expect heap.allocate(1) == explicit.allocate(1, alignment: 8)
  expect heap.allocate_zeroed(1) == explicit.allocate_zeroed(1, alignment: 8)
}

test "a falling address is below the earlier ones, and the next one rises again" {
  var heap = awkward_at(2, :falling_address)
  blocks = List.filled_by(3, _ => heap.allocate(8))
  expect blocks[1] < blocks[0] < blocks[2]
}

test "a forced move keeps the block's bytes and alignment, and ends its old address" {
  (quirk, size) =
    each((Quirk.move_on_shrink, 2), (Quirk.move_on_shrink, 4), (Quirk.move_on_growth, 5))
  var heap = awkward_at(2, quirk)
  before = heap.allocate(4, alignment: 4096)
  heap.write(before, "abcd")

  after = heap.resize(before, size)
  expect after > before and after % 4096 == 0
  expect heap.bytes(after, size) == "abcd\0".bytes[..size]
  expect heap.bytes(before, 1) fails :stale(_, :moved(2))
}

test "shrinking and growing are separate choices" {
  (quirk, size) = each((Quirk.move_on_shrink, 5), (Quirk.move_on_growth, 4))
  var heap = awkward_at(2, quirk)
  block = heap.allocate(4)
  expect heap.resize(block, size) == block
}

test "immediate reuse hands out the latest address to be given up, whatever its size" {
  var heap = Allocator(0)
  first = heap.allocate(8)
  second = heap.allocate(8)
  heap.free(first)
  moved = heap.resize(second, 4)
  expect moved == first
  expect heap.allocate(1000) == second
}

test "addresses come back in the opposite order to the one they were given up in" {
  var heap = Allocator(0)
  blocks = List.filled_by(4, _ => heap.allocate(8))
  for block in blocks { heap.free(block) }
  expect List.filled_by(4, _ => heap.allocate(8)) == blocks.reversed()
}

test "a reused address is clean unless its contents are dirty too" {
  var heap = awkward_at(3, :immediate_reuse)
  block = heap.allocate(8)
  heap.store(block, 7)
  heap.free(block)
  expect heap.allocate(8) == block and heap.load(block) == 0
}

test "an address isn't reused for a block that it would misalign" {
  var heap = Allocator(0)
  heap.free(heap.allocate(8, alignment: 1))
  expect heap.allocate(8, alignment: 2) % 2 == 0
}

test "a misaligned address isn't skipped for an earlier one, and both stay on offer" {
  var heap = Allocator(0)
  (first, second) = (heap.allocate(8), heap.allocate(8, alignment: 1))
  heap.free(first)
  heap.free(second)
  expect heap.allocate(8) < min(first, second)
  expect heap.allocate(8, alignment: 1) == second
  expect heap.allocate(8) == first
}

test "a copy of a heap resizes its own block, even if that has spare room" {
  var heap = Allocator.normal()
  block = heap.allocate(1024)
  heap.bytes(block, 1024).fill(7)
  _ = heap.resize(block, 1025)

  var other = copy heap
  _ = other.resize(block, 1100)
  _ = heap.resize(heap.resize(block, 100), 1100)
  expect other.bytes(block, 1100) == List.filled(1024, u8(7)) + List.filled(76, u8(0))
  expect heap.bytes(block, 1100) == List.filled(100, u8(7)) + List.filled(1000, u8(0))
  expect other.bytes_in_use == 1100 and heap.bytes_in_use == 1100
  expect other.calls.size == 3 and heap.calls.size == 4
}

test "the calls that succeed are listed in order" {
  var heap = Allocator(0)
  heap.free(heap.resize(heap.allocate(24), 10))
  expect heap.allocate(-1) fails Misuse.bad_size(-1)
  _ = heap.allocate_zeroed(0, alignment: 2)
  expect heap.calls.map(call => "{call}") == [
    "allocate(24, alignment: 8)",
    "resize(from 24 to 10)",
    "free(a block of 10)",
    "allocate_zeroed(0, alignment: 2)",
  ]
}

test "a refused resize is numbered and changes nothing else, so a retry is a new call" {
  choices = [Quirk.refusal, :move_on_growth].map(quirk => Choice { call: 2, quirk })
  var heap = Allocator.with_choices(0, choices)
  block = heap.allocate(8)
  heap.store(block, 7)
  expect failure_of(() => heap.resize(block, 16)) == "a request for 16 bytes was refused"
  expect heap.load(block) == 7 and heap.bytes_in_use == 8
  expect heap.calls == [:allocate(8, 8), :resize(8, 16)]
  expect heap.resize(block, 16) == block and heap.calls.size == 3
}

fn failure_of(request: fn() -> Address fails Misuse | OutOfMemory) -> Text? {
  _ = request() catch OutOfMemory(failure) { return "{failure}" }
  none
}

test "a breach or a real lack of capacity comes before a refusal, and takes no number" {
  var heap = Allocator.with_choices(0, [Choice { call: 1, quirk: :refusal }], capacity: 10)
  expect heap.allocate(-1) fails Misuse.bad_size(-1)
  expect heap.allocate(1, alignment: 3) fails Misuse.bad_alignment(3)
  expect heap.resize(8, 1) fails Misuse.not_a_block(8)
  expect heap.allocate(11) fails OutOfMemory { size: 11, capacity: 10 }
  expect heap.calls.is_empty()
  expect failure_of(() => heap.allocate(0)) == "a request for 0 bytes was refused"
}

test "any number of requests can be refused, even a shrink, but a free never is" {
  choices = List.filled_by(4, i => Choice { call: i + 2, quirk: :refusal })
  var heap = Allocator.with_choices(0, choices)
  block = heap.allocate(8)
  expect failure_of(() => heap.allocate_zeroed(1)) == "a request for 1 byte was refused"
  expect failure_of(() => heap.resize(block, 8)) == "a request for 8 bytes was refused"
  expect failure_of(() => heap.resize(block, 0)) == "a request for 0 bytes was refused"
  heap.free(block)
  expect heap.calls.size == 5 and heap.bytes_in_use == 0
}
