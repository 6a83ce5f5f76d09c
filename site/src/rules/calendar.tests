import ./helpers { closed_in_march, day_of, march }

test "a closure includes its first and last days" {
  calendar = closed_in_march(9, 11)
  expect [8, 9, 10, 11, 12].filter(day => calendar.is_open(march(day))) == [8, 12]
  expect calendar.closure_on(march(11))?.name == "Repairs"
  expect calendar.closure_on(march(13)) is none
}

test "a holiday that the clerk hasn't listed is a court day" {
  expect Calendar {}.is_open(day_of("2027-01-01"))
}
