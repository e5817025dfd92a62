// What a check found, as data and in words.
import ./allocator { Allocator, Call, Capacity }
import ./plan { Choice }

// Each Text is the test's own failure.
pub type Verdict =
  | passed
  | exposed(Finding)
  // The test went over a limit. Either its code or the allocator may have used that up. The
  // capacity counts as a limit if it takes more than three choices to fill.
  | over_limit(Overrun)
  // The test fails with every choice normal, so no choice is to blame.
  | fails_anyway(Text)
  // The test failed, but gave different results for the same choices.
  | unrepeatable(Text)

// Choices that together make a test fail, though it passes if any one of them is normal.
pub data Finding { seed: Int, capacity: Capacity, culprits: List<Culprit>, failure: Text }

// Choices that together send a test over a limit on time or memory, though it passes if any one of
// them is normal. Unlike a Finding, this doesn't show that the code assumes anything.
//
// There are no culprits if the search stopped early. The failure is then from the seed's own heap,
// with `refused_call` refused if there is one, and it may also be a lack of capacity.
pub data Overrun {
  seed: Int,
  capacity: Capacity,
  culprits: List<Culprit>,
  failure: Text,
  refused_call: Size? = none,
}

// An awkward choice, and the call at which it was made. That's none if only a copy of the test's
// heap got such a call, since a copy lists its calls for itself.
pub data Culprit { choice: Choice, call: Call? }

pub fn Finding.choices(self) -> List<Choice> { @culprits.map(culprit => culprit.choice) }

// Returns a new allocator on which the test fails again in the same way.
pub fn Finding.replay(self) -> Allocator {
  claim result.is_new_with(@seed, @culprits.map(culprit => culprit.choice), @capacity)

  Allocator.with_choices(@seed, @choices(), @capacity)
}

pub fn Overrun.choices(self) -> List<Choice> { @culprits.map(culprit => culprit.choice) }

// Returns a new allocator on which the test went over its limit. It has no limits of its own, so
// code that ran away will need some to stop it.
pub fn Overrun.replay(self) -> Allocator {
  claim if @culprits.is_empty() {
    identical(result, Allocator.seeded(@seed, @refused_call, @capacity))
  } else {
    result.is_new_with(@seed, @culprits.map(culprit => culprit.choice), @capacity)
  }

  if @culprits.is_empty() { return Allocator.seeded(@seed, @refused_call, @capacity) }
  Allocator.with_choices(@seed, @choices(), @capacity)
}

Verdict is Shown {
  fn text(self) -> Text {
    match self {
      :passed => "passed"
      :exposed(finding) => "{finding}"
      :over_limit(overrun) => "{overrun}"
      :fails_anyway(failure) => "fails even on a normal heap: {failure}"
      :unrepeatable(failure) => "fails, but not repeatably: {failure}"
    }
  }
}

Finding is Shown {
  fn text(self) -> Text {
    var text = "fails with seed {@seed}: {@failure}"
    for culprit in @culprits {
      quirk = culprit.choice.quirk
      text.add("\n  {culprit.description()}")
      text.add("\n    {quirk.name}: the code assumes that {quirk.assumption}")
    }

    text
  }
}

Overrun is Shown {
  fn text(self) -> Text {
    var text = "goes over a limit with seed {@seed}: {@failure}"
    for culprit in @culprits { text.add("\n  {culprit.description()}") }
    text + "\n  the code may be running away, or the limit may be too tight"
  }
}

// Says what the allocator did, and at which call.
fn Culprit.description(self) -> Text {
  call = @call.map(call => "{call}") else "on a copy of the heap"
  "call {@choice.call}, {call}, {@choice.quirk.behavior}"
}
