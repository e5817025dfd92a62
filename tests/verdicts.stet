// Helpers for asking for a verdict and looking at it. The scripts in test/ share them, which is why
// this isn't a .tests file.
import awkward { Choice, Finding, Options, Overrun, Verdict, ensure }
import tasks

pub const refusing = Options { refusals: 1000 }
pub const timed = Options { limits: tasks.Limits { cpu: :total(200ms) } }
pub const small_memory = with_memory(1 << 20)

pub fn with_memory(bytes: Int) -> Options { Options { limits: tasks.Limits { memory: bytes } } }

pub fn junk_at(call: Size) -> Choice { Choice { call, quirk: :dirty_contents } }

pub fn refusal_at(call: Size) -> Choice { Choice { call, quirk: :refusal } }

pub fn finding_of(verdict: Verdict) -> Finding {
  :exposed(finding) = verdict else panic("expected a finding, but the test {verdict}")
  finding
}

pub fn overrun_of(verdict: Verdict) -> Overrun {
  :over_limit(overrun) = verdict else panic("expected an overrun, but the test {verdict}")
  overrun
}

pub fn is_exposed(verdict: Verdict, failure: Str, choices: [Choice]) -> Bool {
  finding = finding_of(verdict)
  finding.failure == failure and finding.choices() == choices
}

// The functions below are for scripts, which have no `expect`.

pub fn ensure_passes(verdict: Verdict, title: Str) {
  ensure(verdict == :passed, "{title} should pass, but {verdict}")
}

pub fn ensure_exposed(verdict: Verdict, failure: Str, choices: [Choice]) {
  ensure(is_exposed(verdict, failure, choices), "expected {failure} with {choices}, but {verdict}")
}

// The overrun has to be seed 0's, since that comes first and makes every choice awkward.
pub fn ensure_overruns(verdict: Verdict, failure: Str, choices: [Choice]) {
  overrun = overrun_of(verdict)
  ensure(
    overrun.seed == 0 and overrun.failure == failure and overrun.choices() == choices,
    "expected {failure} with seed 0 and {choices}, but {verdict}",
  )
}
