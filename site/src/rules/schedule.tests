import ./helpers {
  booking, closed_in_march, court_days, four_steps, link_test, march, march_work, notice, reply,
}

const columns = [notice, reply, booking, link_test]

fn deadlines(schedule: Schedule) -> List<Int> {
  columns.map(step => schedule.cell(step).deadline.day() - march(0))
}

test "until a step is done, what counts from it is projected from its deadline" {
  schedule = Schedule(four_steps(), Calendar {}, march(23), [])
  expect deadlines(schedule) == [5, 10, 12, 19]
  expect columns.filter(step => schedule.cell(step).deadline.is_projected) == [reply]
  expect schedule.cell(booking).earliest?.day() == march(11)
  expect schedule.cell(booking).earliest?.is_projected == true
}

test "once a step is done, the count starts on that day" {
  schedule = Schedule(four_steps(), Calendar {}, march(23), [(notice, march_work(1))])
  expect deadlines(schedule) == [5, 4, 12, 19]
  expect schedule.cell(booking).earliest?.is_projected == false
}

test "a count from a step's deadline ignores when that step was done" {
  schedule = Schedule(four_steps(), Calendar {}, march(23), [(link_test, march_work(17))])
  expect deadlines(schedule) == [5, 10, 12, 19]
}

test "a step that has become too old no longer starts a count" {
  schedule = Schedule(four_steps(), Calendar {}, march(30), [(notice, march_work(1))])
  expect schedule.cell(notice).progress() == :too_old(march(1))
  expect deadlines(schedule) == [12, 17, 19, 26]
}

test "a late step or a closure can leave no day for a later step" {
  late = Schedule(four_steps(), Calendar {}, march(23), [(notice, march_work(9))])
  expect columns.filter(step => late.cell(step).has_conflict()) == [booking]

  squeezed = Schedule(four_steps(), closed_in_march(15, 16), march(23), [])
  expect deadlines(squeezed) == [5, 10, 10, 19]
  expect columns.filter(step => squeezed.cell(step).has_conflict()) == [booking]
}

fn not_needing(steps: [StepId]) -> Map<StepId, Bool> { Map.of(steps, step => (step, false)) }

test "a count from a step that isn't needed uses its deadline, unless it has work that counts" {
  (done, expected): (List<(StepId, Work)>, Int) =
    each(([], 10), ([(notice, march_work(-20))], 10), ([(notice, march_work(1))], 4))
  schedule = Schedule(four_steps(), Calendar {}, march(23), done, chosen: not_needing([notice]))
  expect deadlines(schedule)[1] == expected and not schedule.cell(reply).deadline.is_projected
}

test "a count from a step that isn't needed is projected if that step's deadline is" {
  deadline = Rule { period: court_days(1), anchor: :completion_of(reply) }
  answer = Step { id: StepId(5), name: "Answer", deadline }
  rulebook = four_steps().with_step(answer) else panic("that makes no circle")
  (unneeded, is_projected): (List<StepId>, Bool) = each(([reply], true), ([notice, reply], false))
  limit = Schedule(rulebook, Calendar {}, march(23), [], chosen: not_needing(unneeded))
    .cell(answer.id).deadline
  expect limit.day() == march(11) and limit.is_projected == is_projected
}
