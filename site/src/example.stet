// The made-up grid that a first visit shows. Its days are counted from this week's Monday, so it
// tells the same story whenever it's opened.
import ./rules/calendar { Calendar, Closure }
import ./rules/counting { Direction, Length, Period, Unit }
import ./rules/days { Day, monday_of }
import ./rules/docket { Completion, Docket, Entries, Hearing, HearingId }
import ./rules/rulebook { Anchor, Rule, Step, StepId }

const notice = StepId(1)
const objections = StepId(2)
const interpreter = StepId(3)
const exhibits = StepId(4)
const connection = StepId(5)

data Case { name: Text, day: Int, done: List<(StepId, Int)> = [] }

const cases: List<Case> = [
  Case {
    name: "Alvarez v. Northgate",
    day: 8,
    done: [(notice, -17), (objections, -11), (interpreter, -6), (exhibits, -3), (connection, 0)],
  },
  Case { name: "State v. Lindqvist", day: 15, done: [(notice, 0)] },
  Case { name: "Estate of Okafor", day: 17, done: [(notice, -11)] },
  Case {
    name: "Marriage of Chen",
    day: 23,
    done: [(notice, -21), (objections, -17), (interpreter, -12), (exhibits, -6), (connection, -4)],
  },
  Case { name: "Pruitt v. Hale Transit", day: 32 },
  Case { name: "Guardianship of R.T.", day: 42 },
]

pub fn docket(today: Day) -> Docket {
  monday = monday_of(today)
  var hearings = List<Hearing>(), completions = List<Completion>()
  for at, case in cases {
    hearing = Hearing { id: HearingId(at + 1), name: case.name, day: monday + case.day }
    for (step, day) in case.done { completions.push(hearing.completion(step, monday + day)) }
    hearings.push(hearing)
  }

  calendar = Calendar {
    closures: [
      Closure { name: "Staff training", first: monday + 11, last: monday + 11 },
      Closure { name: "Network upgrade", first: monday + 28, last: monday + 29 },
    ],
  }

  Docket.of(Entries { steps: steps(), calendar, hearings, completions, is_example: true })
    else panic("the example's parts don't fit together")
}

// Whether a grid has nothing of the clerk's own in it.
pub fn is_untouched(grid: Docket, today: Day) -> Bool { grid == docket(today) }

fn steps() -> List<Step> {
  [
    Step {
      id: notice,
      name: "Notice",
      deadline: before(:hearing, 21, :calendar_days),
      earliest: before(:hearing, 45, :calendar_days, roll: :forward),
    },
    Step {
      id: objections,
      name: "Objections",
      deadline: after(:completion_of(notice), 5, :court_days),
    },
    Step {
      id: interpreter,
      name: "Interpreter",
      deadline: before(:deadline_of(connection), 3, :court_days),
      earliest: after(:deadline_of(objections), 1, :court_days),
    },
    Step { id: exhibits, name: "Exhibits", deadline: before(:hearing, 4, :calendar_days) },
    Step {
      id: connection,
      name: "Connection test",
      deadline: before(:hearing, 2, :court_days),
      earliest: before(:hearing, 10, :calendar_days, roll: :forward),
    },
  ]
}

fn before(anchor: Anchor, length: Length, unit: Unit, roll: Direction = :backward) -> Rule {
  Rule { anchor, period: Period { length, unit, direction: :backward, roll } }
}

fn after(anchor: Anchor, length: Length, unit: Unit) -> Rule {
  Rule { anchor, period: Period { length, unit, direction: :forward, roll: :forward } }
}
