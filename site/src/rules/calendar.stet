// Which days the court is open. No holiday is built in, so only weekends and the clerk's own
// closures are closed.
import ./days { Day, EnteredDay, is_weekend }

pub const max_closure_days = 366

// Both `first` and `last` are closed.
pub data Closure { name: Text, first: EnteredDay, last: EnteredDay }
  where first <= last and last - first < max_closure_days

pub fn Closure.covers(self, day: Day) -> Bool { @first <= day <= @last }

pub data Calendar { closures: List<Closure> = [] }

pub fn Calendar.is_open(self, day: Day) -> Bool {
  claim result == @is_court_day(day)

  not is_weekend(day) and not @closures.any(closure => closure.covers(day))
}

pub fn Calendar.closure_on(self, day: Day) -> Closure? {
  @closures.first_where(closure => closure.covers(day))
}

// What the other claims mean by a court day. It shares no helper with the code.
pub spec fn Calendar.is_court_day(self, day: Int) -> Bool {
  // Days 2 and 3 were the first Saturday and Sunday of 1970.
  is_weekday = day.floor_mod(7) != 2 and day.floor_mod(7) != 3
  is_weekday and every closure in @closures { day < closure.first or closure.last < day }
}
