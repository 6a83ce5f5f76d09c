// Dates as the clerk reads them and types them.
import time
import ../rules/days { Day, EnteredDay, date_of, entered_day, weekday }

pub const weekday_names: [Str; 7] = [
  "Monday", "Tuesday", "Wednesday", "Thursday", "Friday", "Saturday", "Sunday",
]

// A date with no year is taken to be coming up, unless it was no more than this many days ago.
const recent_days = 60

pub fn weekday_name(day: Day) -> Str { weekday_names[weekday(day)] }

pub fn short_month(day: Day) -> Str { time.month_names[date_of(day).month - 1].first_bytes(3) }

// Gives "Mar 4, 2027".
pub fn full(day: Day) -> Text { "{short_month(day)} {date_of(day).day}, {date_of(day).year}" }

// Gives "Mar 4", with the year if it isn't this one.
pub fn short(day: Day, today: Day) -> Text {
  if date_of(day).year != date_of(today).year { return full(day) }
  "{short_month(day)} {date_of(day).day}"
}

// Gives "Thu, Mar 4", with the year if it isn't this one.
pub fn with_weekday(day: Day, today: Day) -> Text {
  "{weekday_name(day).first_bytes(3)}, {short(day, today)}"
}

// Reads 3/15, 3/15/27, 2027-03-15, Mar 15 and 15 March 2027. `is_month_first` says whether 3/4 is
// in March, and `is_year_first` whether 27/03/15 is in 2027.
pub fn parse(
  text: Str,
  today: Day,
  is_month_first: Bool = true,
  is_year_first: Bool = false,
) -> EnteredDay? {
  spaced = text.replace("/", " ").replace("-", " ").replace(".", " ").replace(",", " ")
  words = spaced.words().list()
  date = match words {
    [year, month, day] if year.size == 4 and digits(year) is not none =>
      time.Date.of(try digits(year), try digits(month), try digits(day))
    [year, month, day] if is_year_first and words.all(word => word.size <= 2) =>
      time.Date.of(try parse_year(year), try digits(month), try digits(day))
    [first, second, year] => {
      (month, day) = try parse_month_and_day(first, second, is_month_first)
      time.Date.of(try parse_year(year), month, day)
    }
    [first, second] => {
      (month, day) = try parse_month_and_day(first, second, is_month_first)
      upcoming(month, day, today)
    }
    else => none
  }

  entered_day(date)
}

fn parse_month_and_day(first: Str, second: Str, is_month_first: Bool) -> (Int, Int)? {
  if parse_month_name(first) is some(month) { return (month, try digits(second)) }
  if parse_month_name(second) is some(month) { return (month, try digits(first)) }
  if is_month_first { return (try digits(first), try digits(second)) }
  (try digits(second), try digits(first))
}

fn parse_month_name(word: Str) -> Int? {
  if word.size < 3 { return none }
  1 + try time.month_names.find_where(name => name.lower_ascii().starts_with(word.lower_ascii()))
}

fn parse_year(word: Str) -> Int? {
  match word.size {
    2 => 2000 + try digits(word)
    4 => digits(word)
    else => none
  }
}

fn digits(word: Str) -> Int? { word.parse_digits(10) }

fn upcoming(month: Int, day: Int, today: Day) -> time.Date? {
  since = date_of(today - recent_days)

  // The next February 29 can be eight years off.
  for year in since.year..=since.year + 8 {
    if time.Date.of(year, month, day) is some(date) and date >= since { return date }
  }

  none
}
