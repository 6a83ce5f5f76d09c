import ../rules/counting { count }
import ../rules/helpers { booking, calendar_days, closed_in_march, four_steps, march, march_cell }
import ../rules/rulebook { Rule }
import ../rules/schedule { Particulars }
import ../rules/trail { trail }

test "a step that isn't done says how long is left" {
  cell = march_cell(8, 12)
  expect [7, 8, 12, 13].map(today => progress_text(cell, march(today))) == [
    "Due in 5 calendar days, and not allowed before Mar 8.",
    "Due in 4 calendar days.",
    "Due today.",
    "Overdue by 1 calendar day.",
  ]
}

test "a step that was done says how that stands" {
  expect [2, 9, 15].map(day => progress_text(march_cell(8, 12, done: [day]), march(20))) == [
    "Done on Mar 2, which is too old. Repeat it on or after Mar 8.",
    "Done on time, on Mar 9.",
    "Done on Mar 15, 3 calendar days after the deadline.",
  ]
}

test "a conflict names both dates" {
  expect conflict_text(march_cell(12, 12), march(1)) is none
  expect conflict_text(march_cell(15, 12), march(1))
    == "No day fits your rules. The earliest allowed date, Mar 15, is after the deadline, Mar 12."
}

test "each closed day that a roll passes says why" {
  calendar = closed_in_march(8, 8)
  period = calendar_days(1, roll: :forward)
  limit = Limit { rule: Rule { period }, count: count(calendar, march(5), period) }
  expect trail(calendar, march(5), period).map(footprint => remark(footprint, limit, calendar)) == [
    "",
    "Weekend, so it rolls later",
    "Weekend, so it rolls later",
    "Repairs, so it rolls later",
    "",
  ]
}

test "a count from another step's deadline says so" {
  schedule = Schedule(four_steps(), Calendar {}, march(23), Particulars {})
  expect start_text(schedule.cell(booking).deadline.by_rule, schedule, four_steps())
    == "Link test is due"
}

test "work for another hearing date says which, and gives any earliest date" {
  cell = Cell { ..march_cell(8, 12, done: [9]), only_for: march(24) }
  expect progress_text(cell, march(10))
    == "Done on Mar 9 for the hearing on Mar 23, which is too old. Repeat it on or after Mar 8."
  expect progress_text(Cell { ..cell, earliest: none }, march(10))
    == "Done on Mar 9 for the hearing on Mar 23, which is too old. Repeat it for the new date."
}

test "an order that has rolled later says so, and is named in a conflict" {
  var cell = march_cell(15, 19)
  order = Order { day: march(6), due: march(8) }
  cell.deadline.order = order
  expect order_text(order, march(1))
    == "The order gives Sat, Mar 6. The court is closed then, so it rolls later, to Mon, Mar 8."
  expect conflict_text(cell, march(1))
    == "No day fits your rules and the order. The earliest allowed date, Mar 15, is after the deadline, Mar 8."
}
