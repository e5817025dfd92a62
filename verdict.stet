// What a check found, as data and in words.
import ./allocator { Allocator, Call, Capacity }
import ./plan { Choice, Suspects }

// Each Text is the test's own failure.
pub type Verdict =
  | passed
  | exposed(Finding)
  // The test went over a limit. Either its code or the allocator may have used that up. The
  // capacity counts as a limit if it takes more than three choices to fill.
  | over_limit(Overrun)
  // The test fails with every choice normal, so no choice is to blame.
  | fails_anyway(Text)
  // The test failed, but gave different results for the same choices.
  | unrepeatable(Text)

// Choices that together make a test fail, though it passes if any one of them is normal.
pub data Finding { seed: Int, capacity: Capacity, culprits: List<Culprit>, failure: Text }

// A test went over a limit. Unlike a Finding, this doesn't show that the code assumes anything. It
// comes in two kinds:
// - With culprits, those choices together send the test over a limit on time or memory, though it
//   passes if any one of them is normal.
// - With none, the search stopped early. The failure is from the seed's own heap, with
//   `refused_call` refused if there is one, and it may also be a lack of capacity.
pub data Overrun {
  seed: Int,
  capacity: Capacity,
  culprits: List<Culprit>,
  failure: Text,
  refused_call: Size? = none,
}

// An awkward choice, and the call at which it was made. That's none if only a copy of the test's
// heap got such a call, since a copy lists its calls for itself.
pub data Culprit { choice: Choice, call: Call? }

fn choices_of(culprits: [Culprit]) -> List<Choice> { culprits.map(culprit => culprit.choice) }

pub fn Finding.choices(self) -> List<Choice> { choices_of(@culprits) }

// Returns a new allocator on which the test fails again in the same way.
pub fn Finding.replay(self) -> Allocator {
  claim result.is_new_with(@seed, @culprits.map(culprit => culprit.choice), @capacity)

  Allocator.with_choices(@seed, @choices(), @capacity)
}

// The overrun of choices that were confirmed just as a finding's are.
internal fn Overrun.confirmed(take finding: Finding) -> Overrun {
  Finding { seed, capacity, culprits, failure } = take finding
  Overrun { seed, capacity, culprits, failure }
}

// The overrun of a search that stopped early.
internal fn Overrun.stopped_early(suspects: Suspects, capacity: Capacity, failure: Str) -> Overrun {
  Suspects { seed, refused_call } = suspects
  Overrun { seed, capacity, culprits: [], failure, refused_call }
}

pub fn Overrun.choices(self) -> List<Choice> {
  claim result == @as_finding().choices()

  choices_of(@culprits)
}

// Returns a new allocator on which the test went over its limit. It has no limits of its own, so
// code that ran away will need some to stop it.
pub fn Overrun.replay(self) -> Allocator {
  claim if @culprits.is_empty() {
    identical(result, Allocator.seeded(@seed, @refused_call, @capacity))
  } else {
    result.is_new_with(@seed, @culprits.map(culprit => culprit.choice), @capacity)
      and identical(result, @as_finding().replay())
  }

  if @culprits.is_empty() { return Allocator.seeded(@seed, @refused_call, @capacity) }
  Allocator.with_choices(@seed, @choices(), @capacity)
}

Verdict is Shown {
  fn text(self) -> Text {
    match self {
      :passed => "passed"
      :exposed(finding) => "{finding}"
      :over_limit(overrun) => "{overrun}"
      :fails_anyway(failure) => "fails even on a normal heap: {failure}"
      :unrepeatable(failure) => "fails, but not repeatably: {failure}"
    }
  }
}

Finding is Shown {
  fn text(self) -> Text {
    var text = "fails with seed {@seed}: {@failure}"
    for culprit in @culprits {
      quirk = culprit.choice.quirk
      text.add("\n  {culprit.description()}")
      text.add("\n    {quirk.name}: the code assumes that {quirk.assumption}")
    }

    text
  }
}

Overrun is Shown {
  fn text(self) -> Text {
    var text = "goes over a limit with seed {@seed}: {@failure}"
    for culprit in @culprits { text.add("\n  {culprit.description()}") }
    text + "\n  the code may be running away, or the limit may be too tight"
  }
}

// Says what the allocator did, and at which call.
fn Culprit.description(self) -> Text {
  call = @call.map(call => "{call}") else "on a copy of the heap"
  "call {@choice.call}, {call}, {@choice.quirk.behavior}"
}

// The definitions below are only for claims.

// What a finding or an overrun says of its seed, capacity, culprits and failure.
internal spec fn Verdict.finding(self) -> Finding? {
  match self {
    :exposed(finding) => finding
    :over_limit(overrun) => overrun.as_finding()
    :passed | :fails_anyway(_) | :unrepeatable(_) => none
  }
}

spec fn Overrun.as_finding(self) -> Finding {
  Finding { seed: @seed, capacity: @capacity, culprits: @culprits, failure: @failure }
}
