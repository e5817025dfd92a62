fn awkward_calls(plan: Plan, quirk: Quirk) -> List<Int> {
  List.filled_by(200, i => i + 1).filter(call => plan.is_awkward(Choice { call, quirk }))
}

fn drawn_quirks() -> List<Quirk> { Quirk.all.filter(quirk => quirk != :refusal) }

test "a choice is found again by its position" (choice: Choice) {
  expect Choice.at(choice.position()) == choice
}

test "a choice has the same position in every release" {
  expect Quirk.all.map(quirk => Choice { call: 2, quirk }.position())
    == [12, 13, 14, 15, 16, 17, -3]
}

test "seed 0 draws every choice but a refusal" {
  expect awkward_calls(Plan(0, :everything, []), each(drawn_quirks())).size == 200
}

test "no seed draws a refusal" (seed: Int) {
  expect awkward_calls(Plan(seed, :everything, []), :refusal).is_empty()
}

test "among the first 16 seeds, a quirk is drawn always, never and sometimes" {
  quirk = each(drawn_quirks())
  counts = List.filled_by(16, seed => awkward_calls(Plan(seed, :everything, []), quirk).size)
  expect counts.has(200) and counts.has(0) and counts.any(count => 0 < count < 200)
}

test "a seed goes on drawing choices, however long the run is" {
  (quirk, first) = (each(Quirk.all), each(10_000, 1 << 32))
  for seed in 0..16 {
    plan = Plan(seed, :everything, [])
    late = List.filled_by(200, i => plan.is_awkward(Choice { call: first + i, quirk }))
    expect late.has(true) == not awkward_calls(plan, quirk).is_empty()
  }
}

test "past the drawn choices, only the listed ones are awkward" {
  third = Choice { call: 3, quirk: :dirty_contents }
  ninth = Choice { call: 9, quirk: :dirty_contents }
  plan = Plan(0, :below_rank(third.rank()), [ninth])
  expect awkward_calls(plan, :dirty_contents) == [1, 2, 9]
  expect awkward_calls(plan, :falling_address) == [1, 2]
}

test "in a search, a refusal takes the rank of its call's first quirk" {
  suspects = Suspects { seed: 0, refused_call: 2 }
  expect [11, 12, 13].map(rank => suspects.at(rank).quirk)
    == [:immediate_reuse, :refusal, :minimal_alignment]
  expect not suspects.plan(12, [11, 13]).may_refuse()
  expect each(suspects.plan(13, []), suspects.plan(0, [12])).refused_calls() == [2]
}
