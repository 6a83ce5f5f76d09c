// Days are plain numbers, so that counting them is arithmetic that the prover can follow.
import time

// Day 0 is Thursday, January 1, 1970.
pub type Day = Int

// A day that the clerk may enter. Any other year is taken to be a slip of the fingers.
pub type EnteredDay = Day where -25_567 <= it <= 84_005, "must be in the years 1900 to 2199"

// Monday is 0, and Sunday is 6.
pub fn weekday(day: Day) -> Int {
  claim 0 <= result < 7

  (day.floor_mod(7) + 3) % 7
}

pub fn is_weekend(day: Day) -> Bool { weekday(day) >= 5 }

pub fn monday_of(day: Day) -> Day { day - weekday(day) }

pub fn date_of(day: Day) -> time.Date { time.Date.from_day_number(day) }

// Returns none if a date was left blank, or isn't one that the clerk may enter.
pub fn entered_day(date: time.Date?) -> EnteredDay? { EnteredDay.of((try date).day_number()) }
