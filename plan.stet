// Says which of an allocator's choices are awkward.
import random

// A freedom that the contract leaves to the allocator: what it does with it, and the assumption
// that this exposes. Where two quirks of a call each break a test, the earlier one is reported. So
// reuse comes after those of an address, since a reused address also fails to rise.
pub table Quirk     | behavior: Str                               | assumption: Str {
  dirty_contents    | "filled the new bytes with junk"            | "fresh memory is zero"
  minimal_alignment | "aligned the block no more than was asked"  | "blocks are aligned more than was asked"
  falling_address   | "put the block below all the earlier ones"  | "addresses rise"
  move_on_shrink    | "moved a block that didn't grow"            | "shrinking never moves a block"
  move_on_growth    | "moved a block that had room to grow"       | "a block grows in place"
  immediate_reuse   | "reused the address that was last given up" | "an old address doesn't come back"
  refusal           | "refused a request that fit"                | "a request is never refused"
}

// A seed draws every quirk but `refusal`. Changing this number would change what each seed means.
const quirk_count = 6

// One quirk at one call. Calls are numbered from 1.
pub data Choice { call: Size, quirk: Quirk }

// Numbers the choices that a seed can draw from 0, in the order of their calls. Refusals are
// numbered down from -1.
pub fn Choice.position(self) -> Int {
  if @quirk == :refusal { -1 - @call } else { @call * quirk_count + Int(@quirk) }
}

internal fn Choice.refusal(call: Size) -> Choice { Choice { call, quirk: :refusal } }

pub fn Choice.at(position: Int) -> Choice {
  if position < 0 { return Choice.refusal(-1 - position) }
  Choice { call: position / quirk_count, quirk: Quirk.all[position % quirk_count] }
}

// Returns the choice that a search knows by this position, which is never negative. The other
// quirks of a refused call make no difference, so its refusal takes the place of the first.
internal fn Choice.searched(position: Int, refused_call: Size?) -> Choice {
  choice = Choice.at(position)
  is_refusal = choice.call == refused_call and position % quirk_count == 0
  if is_refusal { Choice.refusal(choice.call) } else { choice }
}

// A choice is awkward if it's listed, or if it comes before `drawn_before` and the seed draws it.
// `chances` has each quirk's chance of being drawn, in quarters.
pub type Plan {
  pub readonly seed: Int,
  chances: [Int; quirk_count],
  drawn_before: Int,
  // Runs share this, since a copy would count toward a run's limit on memory. The same choices
  // could then pass or fail by how many of them were listed.
  listed: Frozen<Set<Int>>,
  // Whether a refusal is listed. Most plans have none, and this saves each request a lookup.
  pub readonly may_refuse: Bool,
}

pub fn Plan.new(seed: Int, drawn_before: Int, listed: [Int]) -> Plan {
  // Seed 0 draws everything. The others each have a mix of their own, since one quirk can hide
  // another, and some habits only break when the allocator is inconsistent.
  var chances = [4; quirk_count], rng = random.new(seed)
  if seed != 0 {
    for edit chance in chances { chance = rng.below(5) }
  }

  may_refuse = listed.any(position => position < 0)
  Plan { seed, chances, drawn_before, listed: Frozen.of(Set.of(listed)), may_refuse }
}

// Returns the plan of a run in a search. Of a seed's choices and a refusal, it has those before
// `end` and those in `kept`.
pub fn Plan.searched(seed: Int, refused_call: Size?, end: Int, kept: [Int]) -> Plan {
  claim if every position in kept { position >= 0 } {
    every call: Size {
      if result.is_awkward(Choice.refusal(call)) { call == refused_call }
    }
  }

  var listed = kept.map(position => Choice.searched(position, refused_call).position())
  if refused_call is some(call) and call * quirk_count < end {
    listed.push(Choice.refusal(call).position())
  }

  Plan(seed, end, listed)
}

pub fn Plan.refuses(self, call: Size) -> Bool {
  @may_refuse and @listed.has(Choice.refusal(call).position())
}

pub fn Plan.is_awkward(self, choice: Choice) -> Bool {
  if choice.quirk == :refusal { return @refuses(choice.call) }

  position = choice.position()
  if not @listed.is_empty() and @listed.has(position) { return true }
  if position >= @drawn_before { return false }

  var rng = random.stream(@seed, position)
  rng.below(4) < @chances[Int(choice.quirk)]
}

pub fn Plan.refused_calls(self) -> List<Size> {
  @listed.filter_map(position => if position < 0 { Choice.at(position).call } else { none })
}

// Returns the source of a choice's details, such as its junk. Each choice has its own, so returning
// one to normal doesn't change the details of the others.
pub fn Plan.details(self, choice: Choice) -> random.Rng { random.stream(@seed, -choice.position()) }
