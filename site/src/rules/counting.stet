// Counts a period from one day to another.
import ./calendar { Calendar }
import ./days { Day }

pub const max_length = 999

pub type Length = Int where 0 <= it <= max_length, "Count from 0 to 999 days."
pub type Unit = court_days | calendar_days
pub type Direction = backward | forward

// The day that a count starts on is never counted. `roll` is the way to go if it lands on a day
// when the court is closed.
pub data Period { length: Length, unit: Unit, direction: Direction, roll: Direction }

// `landed` is where the counting stopped, and `day` is the answer, after any roll.
pub data Count { start: Day, landed: Day, day: Day }

pub fn Direction.next(self, day: Day) -> Day {
  if self is :forward { day + 1 } else { day - 1 }
}

// A count of one or more court days can only land on an open day.
pub fn Period.may_roll(self) -> Bool { @unit is :calendar_days or @length == 0 }

// The way that the date of a judge's order rolls. A rule whose count never rolls names no way, and
// then it's the way that it counts.
pub fn Period.roll_for_orders(self) -> Direction {
  claim result == if @unit is :calendar_days or @length == 0 { @roll } else { @direction }

  if @may_roll() { @roll } else { @direction }
}

pub fn count(calendar: Calendar, start: Day, period: Period) -> Count {
  claim result.start == start and is_counted(calendar, period, result)

  // Nothing is ever due on a day when the court is closed.
  claim calendar.is_court_day(result.day)

  // A rule that rolls the way it counts never leaves anyone fewer days than it names.
  claim if period.roll == period.direction { (result.day - start).abs() >= period.length }

  // A heading says which way its rule rolls only if it may, so no other rule can.
  claim period.may_roll() or result.day == result.landed

  landed = match (period.unit, period.direction) {
    (:court_days, direction) => pass_court_days(calendar, start, period.length, direction)
    (:calendar_days, :forward) => start + period.length
    (:calendar_days, :backward) => start - period.length
  }

  Count { start, landed, day: roll(calendar, landed, period.roll) }
}

fn pass_court_days(calendar: Calendar, start: Day, length: Length, direction: Direction) -> Day {
  var day = start, passed = 0
  while passed < length {
    invariant passed <= length and lies_toward(direction, start, day)
    invariant passed == court_days_passed(calendar, start, day)
    invariant if passed == length {
      if length == 0 { day == start } else { calendar.is_open(day) }
    }

    day = direction.next(day)
    if calendar.is_open(day) { passed += 1 }
  }

  day
}

pub fn roll(calendar: Calendar, landed: Day, direction: Direction) -> Day {
  claim is_rolled(calendar, direction, landed, result)

  var day = landed
  while not calendar.is_open(day) {
    invariant lies_toward(direction, landed, day) and is_closed_until(calendar, landed, day)

    day = direction.next(day)
  }

  day
}

// What it means for a count to be right.
pub spec fn is_counted(calendar: Calendar, period: Period, count: Count) -> Bool {
  has_length(calendar, period, count.start, count.landed)
    and lies_toward(period.direction, count.start, count.landed)
    and is_rolled(calendar, period.roll, count.landed, count.day)
}

// `day` is the nearest court day in that direction, which is `landed` itself if the court is open.
pub spec fn is_rolled(calendar: Calendar, direction: Direction, landed: Day, day: Day) -> Bool {
  lies_toward(direction, landed, day)
    and is_closed_until(calendar, landed, day)
    and calendar.is_court_day(day)
}

// A rule has only one right answer. So an explanation, which counts afresh, ends on its cell's
// date.
pub proof fn only_one_count_is_right(calendar: Calendar, period: Period, one: Count, other: Count) {
  require is_counted(calendar, period, one) and is_counted(calendar, period, other)
  require one.start == other.start

  claim one == other

  farther_passes_more(calendar, one.start, one.landed, other.landed)
  farther_passes_more(calendar, one.start, other.landed, one.landed)
}

proof fn farther_passes_more(calendar: Calendar, start: Day, near: Day, far: Day) {
  claim if calendar.is_court_day(far) and (start <= near < far or far < near <= start) {
    court_days_passed(calendar, start, near) < court_days_passed(calendar, start, far)
  }

  prove if start <= near < far {
    range_list(start + 1, far + 1)
      == range_list(start + 1, near + 1) + range_list(near + 1, far + 1)
  }

  prove if far < near <= start {
    range_list(far, start) == range_list(far, near) + range_list(near, start)
  }
}

spec fn has_length(calendar: Calendar, period: Period, start: Day, landed: Day) -> Bool {
  if period.unit is :calendar_days or period.length == 0 {
    (landed - start).abs() == period.length
  } else {
    calendar.is_court_day(landed) and court_days_passed(calendar, start, landed) == period.length
  }
}

spec fn lies_toward(direction: Direction, from: Day, to: Day) -> Bool {
  if direction is :forward { from <= to } else { to <= from }
}

// This leaves out `from` and includes `to`, whichever of them comes first.
pub spec fn court_days_passed(calendar: Calendar, from: Day, to: Day) -> Int {
  passed = if from <= to { range_list(from + 1, to + 1) } else { range_list(to, from) }
  passed.count(day => calendar.is_court_day(day))
}

// This includes `from` and leaves out `to`, whichever of them comes first.
spec fn is_closed_until(calendar: Calendar, from: Day, to: Day) -> Bool {
  every day in min(from, to)..=max(from, to) { day == to or not calendar.is_court_day(day) }
}
