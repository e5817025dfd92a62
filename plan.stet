// Says which of an allocator's choices are awkward.
import random

// A freedom that the contract leaves to the allocator: what it does with it, and the assumption
// that this exposes. Where two quirks of a call each break a test, the earlier one is reported. So
// reuse comes after those of an address, since a reused address also fails to rise.
pub table Quirk     | behavior: Str                               | assumption: Str {
  dirty_contents    | "filled the new bytes with junk"            | "fresh memory is zero"
  minimal_alignment | "aligned the block no more than was asked"  | "blocks are aligned more than was asked"
  falling_address   | "put the block below all the earlier ones"  | "addresses rise"
  move_on_shrink    | "moved a block that didn't grow"            | "shrinking never moves a block"
  move_on_growth    | "moved a block that had room to grow"       | "a block grows in place"
  immediate_reuse   | "reused the address that was last given up" | "an old address doesn't come back"
  refusal           | "refused a request that fit"                | "a request is never refused"
}

// A seed draws every quirk but `refusal`. Changing this number would change what each seed means.
const drawn_quirk_count = 6

// One quirk at one call. Calls are numbered from 1.
pub data Choice { call: Size, quirk: Quirk }

internal fn Choice.refusal(call: Size) -> Choice { Choice { call, quirk: :refusal } }

// Puts choices in the order of their calls, and then of their quirks. The other quirks of a refused
// call make no difference, so its refusal takes the rank of the first.
fn Choice.rank(self) -> Int {
  @call * drawn_quirk_count + if @quirk == :refusal { 0 } else { Int(@quirk) }
}

fn drawn_choice(rank: Int) -> Choice {
  Choice { call: rank / drawn_quirk_count, quirk: Quirk.all[rank % drawn_quirk_count] }
}

// Which of the choices that its seed draws a plan has.
pub type Drawn = nothing | below_rank(Int) | everything

// A choice is awkward if it's listed, or if the seed draws it and `drawn` covers it.
pub type Plan {
  pub readonly seed: Int,
  // Each quirk's chance of being drawn, in quarters.
  chances: [Int; drawn_quirk_count],
  drawn: Drawn,
  // Runs share this, since a copy would count toward a run's limit on memory. The same choices
  // could then pass or fail by how many of them were listed.
  listed: Frozen<Listed>,
}

// The calls to refuse, and the ranks of the other listed choices.
data Listed { refused_calls: Set<Size>, ranks: Set<Int> }

pub fn Plan.new(seed: Int, drawn: Drawn, choices: [Choice]) -> Plan {
  // Seed 0 draws everything. The others each have a mix of their own, since one quirk can hide
  // another, and some habits only break when the allocator is inconsistent.
  var chances = [4; drawn_quirk_count], rng = random.new(seed)
  if seed != 0 {
    for edit chance in chances { chance = rng.below(5) }
  }

  var listed = Listed { refused_calls: Set(), ranks: Set() }
  for choice in choices {
    if choice.quirk == :refusal {
      listed.refused_calls.add(choice.call)
    } else {
      listed.ranks.add(choice.rank())
    }
  }

  Plan { seed, chances, drawn, listed: Frozen.of(listed) }
}

pub fn Plan.may_refuse(self) -> Bool { not @listed.refused_calls.is_empty() }

// Most plans refuse nothing, so the first test saves each request a lookup.
pub fn Plan.refuses(self, call: Size) -> Bool { @may_refuse() and @listed.refused_calls.has(call) }

pub fn Plan.refused_calls(self) -> List<Size> { @listed.refused_calls.keys() }

pub inline fn Plan.is_awkward(self, choice: Choice) -> Bool {
  if choice.quirk == :refusal { return @refuses(choice.call) }

  rank = choice.rank()
  if not @listed.ranks.is_empty() and @listed.ranks.has(rank) { return true }
  if not @drawn.covers(rank) { return false }

  chance = @chances[Int(choice.quirk)]
  if chance == 4 { return true }  // It's certain, so this saves a draw.
  var rng = random.stream(@seed, rank)
  rng.below(4) < chance
}

fn Drawn.covers(self, rank: Int) -> Bool {
  match self {
    :nothing => false
    :below_rank(end) => rank < end
    :everything => true
  }
}

// Returns the source of a choice's details, such as its junk. Each choice has its own, so returning
// one to normal doesn't change the details of the others. The rank is negated because the stream of
// the rank itself decides whether the choice is drawn, and the details mustn't depend on that.
pub fn Plan.details(self, choice: Choice) -> random.Rng { random.stream(@seed, -choice.rank()) }

// The choices that a search narrows down: those that a seed draws, and at most one refusal.
pub data Suspects { seed: Int, refused_call: Size? = none }

pub fn Suspects.at(self, rank: Int) -> Choice {
  if @refusal() is some(refusal) and refusal.rank() == rank { refusal } else { drawn_choice(rank) }
}

// Returns a plan that has just the suspects with a rank below `end` or in `kept`.
pub fn Suspects.plan(self, end: Int, kept: [Int]) -> Plan {
  claim if every rank in kept { rank >= 0 } {
    every call: Size {
      if result.is_awkward(Choice.refusal(call)) { call == @refused_call }
    }
  }

  var choices = kept.map(rank => @at(rank))
  if @refusal() is some(refusal) and refusal.rank() < end { choices.push(refusal) }
  Plan(@seed, :below_rank(end), choices)
}

fn Suspects.refusal(self) -> Choice? { @refused_call.map(call => Choice.refusal(call)) }

// Nothing in this package uses the two functions below, but code that imports it may.

// Gives each choice a number of its own. A refusal's is negative.
pub fn Choice.position(self) -> Int {
  if @quirk == :refusal { -1 - @call } else { @rank() }
}

// Returns the choice that has this position.
pub fn Choice.at(position: Int) -> Choice {
  if position < 0 { Choice.refusal(-1 - position) } else { drawn_choice(position) }
}
