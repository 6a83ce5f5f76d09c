import json
import ./helpers {
  adams, after, baker, booking, court_days, docket_of, link_test, march, notice, reply,
  two_hearings,
}
import ./rulebook { Rule }

const today = march(1)

test "moving a hearing changes its day and nothing else" {
  var expected = two_hearings().entries()
  expected.hearings[1].day = march(18)
  expect after([:move_hearing(baker, march(18))]).entries() == expected
}

test "removing a closure leaves those that share its name or its days" {
  furlough = Closure { name: "Furlough day", first: march(5), last: march(5) }
  next_furlough = Closure { ..furlough, first: march(12), last: march(12) }
  storm = Closure { ..furlough, name: "Storm" }
  docket = after([
    :add_closure(furlough),
    :add_closure(next_furlough),
    :add_closure(storm),
    :remove_closure(furlough),
  ])
  expect docket.calendar.closures == two_hearings().calendar.closures + [next_furlough, storm]
}

test "a new hearing doesn't inherit the completions of a removed one" {
  docket = after([:remove_hearing(baker), :add_hearing("Cruz", march(30))])
  expect docket.schedule(docket.hearings[1]).cells.all((_, cell) => cell.done.is_empty())
}

test "a backup that has the largest ids there are still takes new hearings and steps" {
  deadline = Rule { period: court_days(-1) }
  var entries = two_hearings().entries()
  entries.hearings.push(Hearing { id: HearingId(Int.max_value()), name: "Cruz", day: march(30) })
  entries.steps.push(Step { id: StepId(Int.max_value()), name: "Minutes", deadline })
  var docket = docket_of(entries)
  apply(edit docket, :add_hearing("Diaz", march(31)), today)
  apply(edit docket, :add_step(Step { id: notice, name: "Order", deadline }), today)
  expect docket.hearings.size == 4 and docket.rulebook.steps.size == 6
}

test "a step can't be removed while another counts from it" {
  expect after([:remove_step(reply, 1)]) fails :needed_by("Booking")
  docket = after([:remove_step(booking, 0), :remove_step(reply, 1)])
  expect docket.completions.map(it => it.step) == [notice, notice, link_test]
}

test "a rule that closes a circle, or counts from a removed step, is refused" {
  deadline = Rule { period: court_days(1), anchor: :deadline_of(booking) }
  step = Step { id: notice, name: "Notice", deadline }
  expect after([:save_step(step)]) fails :circle
  expect after([:remove_step(booking, 0), :save_step(step)]) fails :gone
}

test "a step can't take another's name, but can respell its own" {
  step = Step { id: link_test, name: "NOTICE", deadline: Rule { period: court_days(-1) } }
  expect after([:save_step(step)]) fails :name_taken("Notice")
  expect after([:save_step(Step { ..step, id: notice })]).rulebook.steps[0].name == "NOTICE"
}

test "a full grid refuses a new step, but lets its steps be changed" {
  deadline = Rule { period: court_days(-1) }
  adds = List.filled_by(97, at => Change.add_step(Step { id: notice, name: "Step {at}", deadline }))
  expect after(adds) fails :too_many_steps
  save = Change.save_step(Step { id: notice, name: "Summons", deadline })
  expect after(adds[..96] + [save]).rulebook.steps.size == 100
}

test "saving a step that has been removed doesn't add it back" {
  step = Step { id: booking, name: "Booking", deadline: Rule { period: court_days(-1) } }
  expect after([:remove_step(booking, 0), :save_step(step)]) fails :gone
}

test "the order of the columns changes no date" {
  docket = after([:place_step(notice, 3)])
  expect docket.rulebook.steps.map(step => step.id) == [reply, booking, link_test, notice]
  expect docket.schedule(docket.hearings[0]) == two_hearings().schedule(docket.hearings[0])
}

test "a completion is recorded once, and never ahead of time or for something that's gone" {
  completion = Completion { hearing: adams, step: booking, day: today, hearing_day: march(23) }
  expect after([:record(completion), :record(completion)]).completions.size == 5
  expect after([:record(completion), :erase(completion)]) == after([:choose(adams, booking, true)])
  expect after([:record(Completion { ..completion, day: march(2) })]) fails :in_future
  expect after([:remove_hearing(adams), :record(completion)]) fails :gone
  expect after([:remove_step(booking, 0), :record(completion)]) fails :gone
}

test "a completion is recorded only for the date that its hearing has" {
  completion = two_hearings().hearings[0].completion(booking, today)
  expect after([:move_hearing(adams, march(30)), :record(completion)]) fails :out_of_date
}

test "a choice is refused for something that's gone, and a new hearing or step doesn't inherit one" {
  choose = Change.choose(baker, booking, false)
  step = Step { id: booking, name: "Minutes", deadline: Rule { period: court_days(-1) } }
  (remove, add): (Change, Change) = each(
    (:remove_hearing(baker), :add_hearing("Cruz", march(30))),
    (:remove_step(booking, 0), :add_step(step)),
  )
  expect after([remove, choose]) fails :gone
  expect after([choose, remove, add]) == after([remove, add])
}

test "an order is refused for something that's gone, and a new hearing or step doesn't inherit one" {
  order = Change.enter_order(baker, booking, march(3))
  step = Step { id: booking, name: "Minutes", deadline: Rule { period: court_days(-1) } }
  (remove, add): (Change, Change) = each(
    (:remove_hearing(baker), :add_hearing("Cruz", march(30))),
    (:remove_step(booking, 0), :add_step(step)),
  )
  expect after([remove, order]) fails :gone
  expect after([order, remove, add]) == after([remove, add])
}

test "an order chooses that its step is needed, and that choice outlasts it" {
  order = Change.enter_order(baker, booking, march(3))
  expect after([:choose(baker, booking, false), order, :remove_order(baker, booking)])
    == after([:choose(baker, booking, true)])
}

test "an order replaces its cell's last one, and outlasts a move, a new rule and a choice" {
  step = Step { id: booking, name: "Booking", deadline: Rule { period: court_days(-1) } }
  docket = after([
    :enter_order(baker, booking, march(3)),
    :enter_order(adams, booking, march(9)),
    :enter_order(baker, booking, march(-20)),
    :move_hearing(baker, march(18)),
    :save_step(step),
    :choose(baker, booking, false),
  ])
  expect docket.orders.map((cell, day) => (cell, Int(day)))
    == [((baker, booking), march(-20)), ((adams, booking), march(9))]
}

test "a hearing can be held from its own day on, and vacated at any time" {
  hold = Change.finish_hearing(baker, :held)
  expect after([:move_hearing(baker, march(2)), hold]) fails :held_too_soon
  expect after([:move_hearing(baker, today), hold]).hearing(baker)?.outcome == :held
  expect after([:finish_hearing(baker, :vacated)]).hearing(baker)?.outcome == :vacated
}

test "a finished hearing can't be moved, removed or have its cells edited until it's reopened" {
  finish = Change.finish_hearing(baker, :vacated)
  change: Change = each(
    :move_hearing(baker, march(18)),
    :remove_hearing(baker),
    :record(two_hearings().hearings[1].completion(booking, today)),
    :erase(two_hearings().completions[1]),
    :choose(baker, booking, false),
    :enter_order(baker, booking, today),
    :remove_order(baker, booking),
    finish,
  )
  expect after([finish, change]) fails :finished
  expect after([finish, :reopen_hearing(baker), change]) == after([change])
}

test "a step is removed only with the right count of its completions, in finished hearings too" {
  finish = Change.finish_hearing(baker, :vacated)
  before: List<Change> = [finish, :remove_step(booking, 0)]
  expect after(before + [:remove_step(link_test, each(0, 2))]) fails :miscounted
  expect after(before + [:remove_step(link_test, 1)]).completions.size == 3
}

test "after any changes, a docket can be worked out, saved and read back" (changes: List<Change>) {
  var docket = two_hearings()
  for change in changes {
    apply(edit docket, change, today) catch _ { continue }
  }

  for hearing in docket.hearings {
    expect docket.schedule(hearing).cells.size == docket.rulebook.steps.size
  }

  expect json.try_decode<Docket>(json.encode(docket)) == docket
}
