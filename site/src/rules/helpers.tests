import time
import ./calendar { Calendar, Closure }
import ./days { Day }

// Tests are set in March 2027, whose Mondays are the 1st, 8th, 15th, 22nd and 29th. A number
// outside the month runs on into February or April.
pub fn march(day: Int) -> Day { day_of("2027-03-01") + day - 1 }

pub fn day_of(text: Str) -> Day {
  (time.Date.parse(text) else panic("that isn't a date")).day_number()
}

pub fn closed_in_march(first: Int, last: Int) -> Calendar {
  Calendar { closures: [Closure { name: "Repairs", first: march(first), last: march(last) }] }
}
