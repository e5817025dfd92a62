// The allocator against the plain model of its contract.
import awkward { Allocator, Choice, Quirk, check }
import ./model { Step, capacity, follow, long_walk, refused_calls }

type EarlyCall = Size where it <= 12

test "every seed keeps the contract" (seed: Int, steps: List<Step>) {
  var heap = Allocator(seed, capacity)
  _ = follow(edit heap, steps)
}

test "the contract holds on a long walk" {
  seed = each(0..16)
  var heap = Allocator(seed, capacity)
  _ = follow(edit heap, long_walk(seed))
}

test "the contract holds with leftovers" (seed: Int, walk: Int) {
  var heap = Allocator(seed, capacity)
  heap.keep_leftovers()
  _ = follow(edit heap, long_walk(walk))
}

test "any set of choices keeps the contract" (seed: Int, picks: List<(EarlyCall, Quirk)>) {
  choices = picks.map(((call, quirk)) => Choice { call, quirk })
  var heap = Allocator.with_choices(seed, choices, capacity)
  _ = follow(edit heap, long_walk(seed)[..30], refused_calls(choices))
}

test "the same seed and calls give the same addresses and contents" (seed: Int, steps: List<Step>) {
  var one = Allocator(seed, capacity), other = Allocator(seed, capacity)
  expect follow(edit one, steps) == follow(edit other, steps)
}

// Returns a digest of the addresses that a seed gives on a long walk, and one of the contents.
fn digests(seed: Int) -> (u64, u64) {
  var heap = Allocator(seed, capacity), addresses: u64 = 0, contents: u64 = 0
  for sighting in follow(edit heap, long_walk(1)) {
    addresses = addresses *% 31 +% u64(sighting.address)
    for byte in sighting.bytes { contents = contents *% 31 +% u64(byte) }
  }

  (addresses, contents)
}

// Users keep seeds in their regression tests, so a change here would break those.
test "a seed means the same in every release" {
  expect digests(0) == (16233722225352530083, 1318412514725201972)
  expect digests(7) == (10859120761659082692, 13905506453849182060)
}

test "a normal allocator never dirties, moves or reuses, and its addresses rise" (
  sizes: List<(u8, u8)>,
) {
  var heap = Allocator.normal(), latest = 0
  for i, (size, new_size) in sizes {
    block = heap.allocate(size, alignment: 1)
    expect block > latest and block % 64 == 0
    expect heap.resize(block, new_size) == block
    expect heap.bytes(block, new_size).all(byte => byte == 0)

    heap.bytes(block, new_size).fill(1)
    if i % 2 == 0 { heap.free(block) }
    latest = block
  }
}

test "a refused request changes nothing, whatever other quirks its call has" (seed: Int) {
  refused = List<Size>.filled_by(20, i => 3 * i + seed.floor_mod(3))
  choices = List
    .filled_by(60, call => Quirk.all.map(quirk => Choice { call, quirk }))
    .flat_map(at_call => at_call.filter(c => c.quirk != :refusal or refused.has(c.call)))
  var heap = Allocator.with_choices(seed, choices, capacity)
  _ = follow(edit heap, long_walk(seed)[..60], refused)
}

test "freeing 0 is a breach" {
  expect "{check((edit heap) => heap.free(0))}"
    == "fails even on a normal heap: no block starts at 0x0"
}
