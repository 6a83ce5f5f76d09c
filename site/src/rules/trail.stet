// Retraces a count one day at a time, to explain it.
import ./calendar { Calendar }
import ./counting { Period, count }
import ./days { Day }

// What a count did with a day. A roll can pass over a day that has already been counted.
pub type Role = start | counted(number: Int) | skipped | rolled

pub data Footprint { day: Day, role: Role }

pub fn trail(calendar: Calendar, start: Day, period: Period) -> List<Footprint> {
  // The explanation leads from the start to the date in the grid, and leaves out no day.
  claim result.first()?.day == start
  claim result.last()?.day == count(calendar, start, period).day
  claim is_unbroken(result)

  answer = count(calendar, start, period)
  var footprints: List<Footprint> = [Footprint { day: start, role: :start }]
  var day = start, number = 0
  while day != answer.landed {
    invariant footprints.first()?.day == start and footprints.last()?.day == day

    day = period.direction.next(day)
    if period.unit is :calendar_days or calendar.is_open(day) {
      number += 1
      footprints.push(Footprint { day, role: :counted(number) })
    } else {
      footprints.push(Footprint { day, role: :skipped })
    }
  }

  while day != answer.day {
    invariant footprints.first()?.day == start and footprints.last()?.day == day

    day = period.roll.next(day)
    footprints.push(Footprint { day, role: :rolled })
  }

  footprints
}

spec fn is_unbroken(footprints: [Footprint]) -> Bool {
  every at in 1..footprints.size { (footprints[at].day - footprints[at - 1].day).abs() == 1 }
}
