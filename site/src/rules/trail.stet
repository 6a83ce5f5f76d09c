// Retraces a count one day at a time, to explain it.
import ./calendar { Calendar }
import ./counting { Count, Direction, Period, count, court_days_passed }
import ./days { Day }

// What a count did with a day. A roll can pass over a day that has already been counted.
pub type Role = start | counted(number: Int) | skipped | rolled

pub data Footprint { day: Day, role: Role }

pub fn trail(calendar: Calendar, start: Day, period: Period) -> List<Footprint> {
  // The explanation leads from the start to the date in the grid, and leaves out no day.
  claim result.first()?.day == start
  claim result.last()?.day == count(calendar, start, period).day
  claim is_unbroken(result)

  // It goes straight to where the count landed, and from there straight to where that rolled.
  spec counted = count(calendar, start, period)
  spec landing = (counted.landed - start).abs()
  claim result.size == 1 + landing + (counted.day - counted.landed).abs()
  claim every at, footprint in result { is_right(footprint, at, calendar, period, counted) }

  answer = count(calendar, start, period)
  var footprints: List<Footprint> = [Footprint { day: start, role: :start }]
  var day = start, number = 0
  while day != answer.landed {
    invariant 1 <= footprints.size <= landing + 1
    invariant day == ahead(start, period.direction, footprints.size - 1)
    invariant number == number_reached(calendar, period, start, day)
    invariant every at, footprint in footprints {
      is_right(footprint, at, calendar, period, answer)
    }

    day = period.direction.next(day)
    if period.unit is :calendar_days or calendar.is_open(day) {
      number += 1
      prove if day < start { range_list(day, start) == [day] + range_list(day + 1, start) }
      footprints.push(Footprint { day, role: :counted(number) })
    } else {
      footprints.push(Footprint { day, role: :skipped })
    }
  }

  while day != answer.day {
    invariant footprints.size > landing
    invariant day == ahead(answer.landed, period.roll, footprints.size - 1 - landing)
    invariant every at, footprint in footprints {
      is_right(footprint, at, calendar, period, answer)
    }

    day = period.roll.next(day)
    footprints.push(Footprint { day, role: :rolled })
  }

  footprints
}

spec fn is_unbroken(footprints: [Footprint]) -> Bool {
  every at in 1..footprints.size { (footprints[at].day - footprints[at - 1].day).abs() == 1 }
}

// What an explanation has to say on its line number `at`.
spec fn is_right(
  footprint: Footprint,
  at: Int,
  calendar: Calendar,
  period: Period,
  answer: Count,
) -> Bool {
  Footprint { day, role } = footprint
  landing = (answer.landed - answer.start).abs()
  if at > landing {
    return role is :rolled and day == ahead(answer.landed, period.roll, at - landing)
  }

  if day != ahead(answer.start, period.direction, at) { return false }
  if at == 0 { return role is :start }
  if period.unit is :court_days and not calendar.is_court_day(day) { return role is :skipped }
  role is :counted(number) and number == number_reached(calendar, period, answer.start, day)
}

spec fn number_reached(calendar: Calendar, period: Period, start: Day, day: Day) -> Int {
  if period.unit is :court_days {
    court_days_passed(calendar, start, day)
  } else {
    (day - start).abs()
  }
}

spec fn ahead(from: Day, direction: Direction, days: Int) -> Int {
  if direction is :forward { from + days } else { from - days }
}
