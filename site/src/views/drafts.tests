import ../rules/helpers { four_steps, three_hearings }

test "a draft gives back the step that it was made from" {
  for step in four_steps().steps + three_hearings().rulebook.steps {
    expect StepDraft.of(step).step(step.id) == step
  }
}

test "a rule whose length is blank offers a roll only if it counts calendar days" {
  expect RuleDraft { unit: :calendar_days }.may_roll()
  expect not RuleDraft { unit: :court_days }.may_roll()
}
