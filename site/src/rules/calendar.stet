// Which days the court is open. No holiday is built in, so only weekends and the clerk's own
// closures are closed.
import ./days { Day, EnteredDay, is_weekend }

pub const max_closure_days = 366

// Both `first` and `last` are closed.
pub data Closure { name: Text, first: EnteredDay, last: EnteredDay }
  where first <= last and last - first < max_closure_days

pub fn Closure.covers(self, day: Day) -> Bool { @first <= day <= @last }

pub data Calendar { closures: List<Closure> = [] }

pub fn Calendar.is_open(self, day: Day) -> Bool {
  not is_weekend(day) and not @closures.any(closure => closure.covers(day))
}

pub fn Calendar.closure_on(self, day: Day) -> Closure? {
  @closures.first_where(closure => closure.covers(day))
}

// The other claims rest on `is_open`, so this says what it means without using its helpers.
pub proof fn only_weekends_and_closures_are_closed(calendar: Calendar, day: Day) {
  // Days 2 and 3 were the first Saturday and Sunday of 1970.
  spec is_weekday = day.floor_mod(7) != 2 and day.floor_mod(7) != 3
  spec is_listed = any closure in calendar.closures { closure.first <= day <= closure.last }
  claim calendar.is_open(day) == (is_weekday and not is_listed)
}
