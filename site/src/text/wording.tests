import ../rules/helpers { court_days, four_steps, march, march_cell }

fn labels(cell: Cell, today: Int) -> List<Text> {
  flags(cell, march(today)).map(flag => flag.label)
}

test "a rule reads as a clerk would say it" {
  rulebook = four_steps()
  expect rulebook.steps.map(step => rule_text(step.deadline, rulebook)) == [
    "17 calendar days before the hearing",
    "3 court days after Notice is done",
    "5 court days before the Link test deadline",
    "2 court days before the hearing",
  ]
  expect rule_text(Rule { period: court_days(1) }, rulebook) == "1 court day after the hearing"
  expect rule_text(Rule { period: court_days(0) }, rulebook) == "the same day as the hearing"
}

test "a cell gets every flag that applies to it" {
  expect labels(march_cell(8, 12), 11) == []
  expect labels(march_cell(8, 12), 12) == ["Due today"]
  expect labels(march_cell(8, 12, done: [9]), 12) == ["Done Mar 9"]
  expect labels(march_cell(8, 12, done: [15]), 20) == ["Done late, Mar 15"]
  expect labels(march_cell(15, 12, done: [15]), 20) == ["No possible day", "Done late, Mar 15"]
  expect labels(march_cell(15, 12, done: [2]), 13)
    == ["No possible day", "Repeat: done Mar 2", "Overdue"]
}

test "a cell that isn't needed has no other flag, unless it has no possible day" {
  (done, today): (List<Int>, Int) = (each([], [2], [9], [15]), each(11, 12, 20))
  expect labels(Cell { ..march_cell(8, 12, done: done), is_needed: false }, today) == ["Not needed"]
  expect labels(Cell { ..march_cell(15, 12, done: done), is_needed: false }, today)
    == ["No possible day", "Not needed"]
}
