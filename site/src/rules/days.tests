import ./helpers { march }

test "weekdays agree with the standard calendar" (day: EnteredDay) {
  expect weekday(day) + 1 == date_of(day).weekday()
  expect date_of(monday_of(day)) == date_of(day).monday()
}

test "a weekend is Saturday and Sunday" {
  expect [5, 6, 7, 8].map(day => is_weekend(march(day))) == [false, true, true, false]
}

test "days can be entered from 1900 to 2199" {
  for text in ["1900-01-01", "2199-12-31"] { expect entered_day(time.Date.parse(text)) is not none }
  for text in ["1899-12-31", "2200-01-01", ""] { expect entered_day(time.Date.parse(text)) is none }
}
