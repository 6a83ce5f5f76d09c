import ./helpers {
  booking, calendar_days, closed_in_march, court_days, four_steps, link_test, march, march_work,
  notice, reply,
}

const columns = [notice, reply, booking, link_test]

fn deadlines(schedule: Schedule) -> List<Int> {
  columns.map(step => schedule.cell(step).deadline.day() - march(0))
}

test "until a step is done, what counts from it is projected from its deadline" {
  schedule = Schedule(four_steps(), Calendar {}, march(23), Particulars {})
  expect deadlines(schedule) == [5, 10, 12, 19]
  expect columns.filter(step => schedule.cell(step).deadline.is_projected()) == [reply]
  expect schedule.cell(booking).earliest?.day() == march(11)
  expect schedule.cell(booking).earliest?.is_projected == true
}

fn done_on(step: StepId, day: Int) -> Particulars {
  Particulars { done: [(step, march_work(day))] }
}

test "once a step is done, the count starts on that day" {
  schedule = Schedule(four_steps(), Calendar {}, march(23), done_on(notice, 1))
  expect deadlines(schedule) == [5, 4, 12, 19]
  expect schedule.cell(booking).earliest?.is_projected == false
}

test "a count from a step's deadline ignores when that step was done" {
  schedule = Schedule(four_steps(), Calendar {}, march(23), done_on(link_test, 17))
  expect deadlines(schedule) == [5, 10, 12, 19]
}

test "a step that has become too old no longer starts a count" {
  schedule = Schedule(four_steps(), Calendar {}, march(30), done_on(notice, 1))
  expect schedule.cell(notice).progress() == :too_old(march(1))
  expect deadlines(schedule) == [12, 17, 19, 26]
}

test "a late step or a closure can leave no day for a later step" {
  late = Schedule(four_steps(), Calendar {}, march(23), done_on(notice, 9))
  expect columns.filter(step => late.cell(step).has_conflict()) == [booking]

  squeezed = Schedule(four_steps(), closed_in_march(15, 16), march(23), Particulars {})
  expect deadlines(squeezed) == [5, 10, 10, 19]
  expect columns.filter(step => squeezed.cell(step).has_conflict()) == [booking]
}

fn not_needing(steps: [StepId]) -> Particulars {
  Particulars { chosen: Map.of(steps, step => (step, false)) }
}

test "a count from a step that isn't needed uses its deadline, unless it has work that counts" {
  (done, expected): (List<(StepId, Work)>, Int) =
    each(([], 10), ([(notice, march_work(-20))], 10), ([(notice, march_work(1))], 4))
  particulars = Particulars { ..not_needing([notice]), done }
  schedule = Schedule(four_steps(), Calendar {}, march(23), particulars)
  expect deadlines(schedule)[1] == expected and not schedule.cell(reply).deadline.is_projected()
}

test "a count from a step that isn't needed is projected if that step's deadline is" {
  deadline = Rule { period: court_days(1), anchor: :completion_of(reply) }
  answer = Step { id: StepId(5), name: "Answer", deadline }
  rulebook = four_steps().with_step(answer) else panic("that makes no circle")
  (unneeded, is_projected): (List<StepId>, Bool) = each(([reply], true), ([notice, reply], false))
  limit = Schedule(rulebook, Calendar {}, march(23), not_needing(unneeded)).cell(answer.id).deadline
  expect limit.day() == march(11) and limit.is_projected() == is_projected
}

fn order_of(step: StepId, day: Int) -> Particulars {
  Particulars { ordered: Map.of([step], it => (it, EnteredDay(march(day)))) }
}

test "an order takes the count's place, and the rules that count from that deadline use it" {
  (step, day, expected): (StepId, Int, List<Int>) = each(
    (notice, 9, [9, 12, 12, 19]),
    (notice, -10, [-10, -5, 12, 19]),
    (link_test, 30, [5, 10, 23, 30]),
  )
  schedule = Schedule(four_steps(), Calendar {}, march(23), order_of(step, day))
  expect deadlines(schedule) == expected
  expect [notice, link_test].map(it => schedule.cell(it).earliest?.day()) == [march(-5), march(16)]
}

test "an order is never projected, and nor is a count from its deadline" {
  schedule = Schedule(four_steps(), Calendar {}, march(23), order_of(reply, 12))
  deadline = schedule.cell(reply).deadline
  expect deadline.day() == march(12) and not deadline.is_projected()
  expect deadline.by_rule.day() == march(10) and deadline.by_rule.is_projected
  expect schedule.cell(booking).earliest?.is_projected == false
  expect schedule.cell(booking).earliest?.day() == march(15)
    and schedule.cell(booking).has_conflict()
}

test "an order on a closed day rolls as its rule does, or the way it counts if it names no way" {
  (period, expected) = each(
    (calendar_days(-3, roll: :forward), 9),
    (calendar_days(3, roll: :backward), 5),
    (court_days(0, roll: :forward), 9),
    (court_days(0, roll: :backward), 5),
    (court_days(3, roll: :forward), 9),
    (court_days(3, roll: :backward), 9),
    (court_days(-3, roll: :forward), 5),
    (court_days(-3, roll: :backward), 5),
  )
  rulebook = Rulebook.of([Step { id: notice, name: "Notice", deadline: Rule { period } }])
    else panic("one step makes no circle")
  day = each(6, 7, 8)
  deadline = Schedule(rulebook, closed_in_march(8, 8), march(23), order_of(notice, day))
    .cell(notice).deadline
  expect deadline.day() == march(expected) and deadline.order?.day == EnteredDay(march(day))
}
