import time
import ./calendar { Calendar, Closure }
import ./cell { Cell, Deadline, Limit, Work }
import ./changes { Change }
import ./counting { Count, Direction, Period }
import ./days { Day }
import ./docket { Docket, Entries, Hearing, HearingId }
import ./rulebook { Rule, Rulebook, Step, StepId }

// Tests are set in March 2027, whose Mondays are the 1st, 8th, 15th, 22nd and 29th. A number
// outside the month runs on into February or April.
pub fn march(day: Int) -> Day { day_of("2027-03-01") + day - 1 }

pub fn day_of(text: Str) -> Day {
  (time.Date.parse(text) else panic("that isn't a date")).day_number()
}

pub fn closed_in_march(first: Int, last: Int) -> Calendar {
  Calendar { closures: [Closure { name: "Repairs", first: march(first), last: march(last) }] }
}

// In these two, a negative length counts backward.
pub fn court_days(length: Int, roll: Direction = :backward) -> Period {
  direction: Direction = if length < 0 { :backward } else { :forward }
  Period { length: length.abs(), unit: :court_days, direction, roll }
}

pub fn calendar_days(length: Int, roll: Direction = :backward) -> Period {
  Period { ..court_days(length, roll), unit: :calendar_days }
}

// Closures in the first months of 2027, close enough together that they often touch or overlap.
pub fn crowded_calendar(spans: [(u8, u8)]) -> Calendar {
  closures = spans.map(((start, extra)) => {
    first = march(Int(start) % 90 - 30)
    Closure { name: "Closed", first, last: first + Int(extra) % 6 }
  })

  Calendar { closures }
}

pub fn march_cell(earliest: Int?, deadline: Int, done: List<Int> = []) -> Cell {
  Cell {
    deadline: Deadline { by_rule: march_limit(deadline) },
    earliest: earliest.map(march_limit),
    done: done.map(day => march_work(day)),
  }
}

pub fn march_work(day: Int, hearing: Int = 23) -> Work {
  Work { day: march(day), hearing_day: march(hearing) }
}

fn march_limit(day: Int) -> Limit {
  count = Count { start: march(day), landed: march(day), day: march(day) }
  Limit { rule: Rule { period: court_days(0) }, count }
}

pub const adams = HearingId(1)
pub const baker = HearingId(2)
pub const cruz = HearingId(3)

// Every grid below begins with Notice.
pub const notice = StepId(1)

// The other steps of `four_steps` and `two_hearings`.
pub const reply = StepId(2)
pub const booking = StepId(3)
pub const link_test = StepId(4)

// The other steps of `three_hearings`. Of these, `two_steps` has just Test call.
pub const objection = StepId(2)
pub const interpreter = StepId(3)
pub const test_call = StepId(4)

// These use each kind of anchor, and Booking counts from a column on its right.
pub fn four_steps() -> Rulebook {
  steps: List<Step> = [
    Step {
      id: notice,
      name: "Notice",
      deadline: Rule { period: calendar_days(-17) },
      earliest: Rule { period: calendar_days(-28, roll: :forward) },
    },
    Step {
      id: reply,
      name: "Reply",
      deadline: Rule { period: court_days(3), anchor: :completion_of(notice) },
    },
    Step {
      id: booking,
      name: "Booking",
      deadline: Rule { period: court_days(-5), anchor: :deadline_of(link_test) },
      earliest: Rule { period: court_days(1), anchor: :deadline_of(reply) },
    },
    Step {
      id: link_test,
      name: "Link test",
      deadline: Rule { period: court_days(-2) },
      earliest: Rule { period: calendar_days(-7, roll: :forward) },
    },
  ]

  Rulebook.of(steps) else panic("these don't count in a circle")
}

// Adams is heard on March 23 and Baker on March 4, and the court is closed on March 26.
pub fn two_hearings() -> Docket {
  first = Hearing { id: adams, name: "Adams", day: march(23) }
  second = Hearing { id: baker, name: "Baker", day: march(4) }
  docket_of(Entries {
    steps: four_steps().steps,
    calendar: closed_in_march(26, 26),
    hearings: [first, second],
    completions: [
      first.completion(notice, day_of("2027-02-25")),
      second.completion(notice, day_of("2027-02-16")),
      second.completion(reply, day_of("2027-02-18")),
      second.completion(link_test, day_of("2027-02-26")),
    ],
  })
}

pub fn docket_of(entries: Entries) -> Docket {
  Docket.of(entries) else panic("these entries don't fit together")
}

pub fn mark_done(edit docket: Docket, hearing: HearingId, step: StepId, day: Day) {
  found = docket.hearing(hearing) else panic("there's no such hearing")
  docket.record(found.completion(step, day))
}

// The grid once these changes have been made on March 1. It fails if one of them is refused.
pub fn after(wanted: [Change], from: Docket = two_hearings()) -> Docket {
  var docket = copy from
  for change in wanted { changes.apply(edit docket, change, march(1)) }
  docket
}

// Adds hearings on one day until there are `total`. The seventh, say, is called "Case 7".
pub fn filled(take docket: Docket, total: Int, day: Day) -> Docket {
  for number in docket.hearings.size + 1..=total { docket.add_hearing("Case {number}", day) }
  docket
}

// Adams is heard on March 4 with both steps done, and Baker on March 22 with neither.
pub fn two_steps() -> Docket {
  first = Hearing { id: adams, name: "Adams", day: march(4) }
  docket_of(Entries {
    steps: [
      Step { id: notice, name: "Notice", deadline: Rule { period: court_days(-10) } },
      Step {
        id: test_call,
        name: "Test call",
        deadline: Rule { period: court_days(-2) },
        earliest: Rule { period: calendar_days(-7, roll: :forward) },
      },
    ],
    calendar: Calendar {},
    hearings: [first, Hearing { id: baker, name: "Baker", day: march(22) }],
    completions: [
      first.completion(notice, day_of("2027-02-16")),
      first.completion(test_call, day_of("2027-02-26")),
    ],
  })
}

// Adams is heard on March 4 with every step done, and Baker on March 22 with none. Cruz was set for
// February 24, with only its notice done.
pub fn three_hearings() -> Docket {
  first = Hearing { id: adams, name: "Adams", day: march(4) }
  third = Hearing { id: cruz, name: "Cruz", day: day_of("2027-02-24") }
  docket_of(Entries {
    steps: [
      Step {
        id: notice,
        name: "Notice",
        deadline: Rule { period: court_days(-10) },
        repeats_on_move: true,
      },
      Step {
        id: objection,
        name: "Objection",
        deadline: Rule { period: court_days(3), anchor: :completion_of(notice) },
      },
      Step {
        id: interpreter,
        name: "Interpreter",
        deadline: Rule { period: court_days(-5) },
        is_on_request: true,
      },
      Step {
        id: test_call,
        name: "Test call",
        deadline: Rule { period: court_days(-2) },
        earliest: Rule { period: calendar_days(-7, roll: :forward) },
      },
    ],
    calendar: Calendar {},
    hearings: [first, Hearing { id: baker, name: "Baker", day: march(22) }, third],
    completions: [
      first.completion(notice, day_of("2027-02-16")),
      first.completion(objection, day_of("2027-02-18")),
      first.completion(interpreter, day_of("2027-02-22")),
      first.completion(test_call, day_of("2027-02-26")),
      third.completion(notice, day_of("2027-02-09")),
    ],
  })
}

// The same grid, as it was saved when steps had no settings and completions no hearing date.
pub const grid_without_settings: Str = embed "grid_without_settings.json"

// The same again, as it was saved before there were orders. Cruz has been held, and Adams needs no
// notice.
pub const grid_without_orders: Str = embed "grid_without_orders.json"
