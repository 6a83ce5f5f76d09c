import ./rules/helpers { march }

test "on any day of the week, the example has one of each kind of trouble" {
  today = march(each(1..=7))
  example = docket(today)
  cells = example.hearings.flat_map(hearing => example.schedule(hearing).cells.values())
  expect cells.count(cell => cell.has_conflict()) == 1
  expect cells.count(cell => cell.needs_repeating()) == 1
  expect cells.count(cell => cell.is_overdue(today)) == 1
  expect example.completions.all(completion => completion.day <= today)
}
