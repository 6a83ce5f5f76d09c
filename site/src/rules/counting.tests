import ./days { date_of }
import ./helpers { calendar_days, closed_in_march, court_days, crowded_calendar, day_of, march }

test "court days skip weekends and closures, in both directions" {
  calendar = closed_in_march(10, 11)
  expect count(calendar, march(16), court_days(-5)).day == march(5)
  expect count(calendar, march(5), court_days(5)).day == march(16)
}

test "the first court day after a Saturday is Monday" {
  expect count(Calendar {}, march(6), court_days(1)).day == march(8)
}

test "calendar days count closed days too" {
  expect count(closed_in_march(10, 11), march(16), calendar_days(-7)).day == march(9)
  expect count(Calendar {}, day_of("2028-02-28"), calendar_days(2)).day == day_of("2028-03-01")
}

test "a count that lands on a closed day rolls its own way, over every closed day" {
  calendar = closed_in_march(12, 15)
  expect count(calendar, march(23), calendar_days(-10, roll: :backward))
    == Count { start: march(23), landed: march(13), day: march(11) }
  expect count(calendar, march(23), calendar_days(-10, roll: :forward)).day == march(16)
  expect count(calendar, march(3), calendar_days(10, roll: :backward)).day == march(11)
}

test "a count of no days stays where it is, unless that day is closed" {
  expect count(Calendar {}, march(9), court_days(0)).day == march(9)
  expect count(Calendar {}, march(6), court_days(0, roll: :backward)).day == march(5)
  expect count(Calendar {}, march(6), court_days(0, roll: :forward)).day == march(8)
}

test "the longest count ends" {
  // 999 court days are 199 weeks and four days.
  expect count(Calendar {}, march(1), court_days(999)).day == march(1) + 199 * 7 + 4
}

test "a count agrees with picking from a list of the open days" (
  spans: [(u8, u8)],
  offset: u8,
  any_period: Period,
) {
  calendar = crowded_calendar(spans)
  period = Period { ..any_period, length: any_period.length % 40 }
  start = march(Int(offset) % 31)
  open_days = List.filled_by(400, at => march(at - 200)).filter(day => {
    date_of(day).weekday() <= 5 and calendar.closures.all(it => day < it.first or day > it.last)
  })

  landed = match (period.unit, period.direction) {
    _ if period.length == 0 => start
    (:court_days, :forward) => open_days.filter(day => day > start)[period.length - 1]
    (:court_days, :backward) => open_days.filter(day => day < start).reversed()[period.length - 1]
    (:calendar_days, :forward) => start + period.length
    (:calendar_days, :backward) => start - period.length
  }

  expected = match period.roll {
    :forward => open_days.first_where(day => day >= landed)
    :backward => open_days.last_where(day => day <= landed)
  }

  expect expected == count(calendar, start, period).day
}
