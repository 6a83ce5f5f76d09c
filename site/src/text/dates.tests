import ../rules/helpers { day_of, march }

const today = march(1)

test "a date can be typed in the usual ways" {
  text = each(
    "3/15",
    " 03/15/27 ",
    "3-15-2027",
    "2027-03-15",
    "mar 15",
    "15 March 2027",
    "Mar. 15, 2027",
  )
  expect parse(text, today) == march(15)
}

test "a four-letter month isn't taken for a year" {
  expect parse("June 4 2027", today) == day_of("2027-06-04")
}

test "the reader's habit says which number is the month" {
  expect parse("3/4", today, is_month_first: true) == march(4)
  expect parse("3/4", today, is_month_first: false) == day_of("2027-04-03")
}

test "a date with no year is coming up, unless it was in the last sixty days" {
  expect parse("12/31", today) == day_of("2026-12-31")
  expect parse("12/30", today) == day_of("2027-12-30")
  expect parse("1/10", day_of("2027-12-20")) == day_of("2028-01-10")
}

test "February 29 with no year is the next leap day" {
  expect parse("2/29", today) == day_of("2028-02-29")
  expect parse("2/29", day_of("2028-04-29")) == day_of("2028-02-29")
  expect parse("2/29", day_of("2096-04-30")) == day_of("2104-02-29")
  expect parse("2/30", today) is none
}

test "what isn't a date is never guessed at" {
  text = each(
    "",
    "soon",
    "15",
    "2/29/27",
    "13/1",
    "ma 4",
    "3/15/202",
    "3/15/0027",
    "3/1/27/1",
    "March 2027",
    "é/é",
  )
  expect parse(text, today) is none
}

test "a date that the page shows in a field reads back" (
  day: EnteredDay,
  is_month_first: Bool,
  is_year_first: Bool,
) {
  expect parse(full(day), today, is_month_first, is_year_first) == day
}

test "the year is shown when it isn't this one" {
  expect with_weekday(march(4), today) == "Thu, Mar 4"
  expect with_weekday(day_of("2026-12-31"), today) == "Thu, Dec 31, 2026"
}
