// Every edit that the clerk can make to a docket.
import ./calendar { Closure }
import ./days { Day, EnteredDay }
import ./docket { Choices, Completion, Docket, Hearing, HearingId, Orders, Outcome }
import ./rulebook { Rulebook, Step, StepId, make_a_rulebook, max_steps, with_saved }

part changes/meaning

import ./refusal { Refusal }

// A step that's added gets an id of its own, in place of the one that it comes with. `counted`
// is how many completions the clerk was told that a step would take with it.
pub type Change =
  | add_hearing(name: Text, day: EnteredDay)
  | rename_hearing(HearingId, Text)
  | move_hearing(HearingId, EnteredDay)
  | remove_hearing(HearingId)
  | finish_hearing(HearingId, Outcome)
  | reopen_hearing(HearingId)
  | add_step(Step)
  | save_step(Step)
  | place_step(id: StepId, column: Size)
  | remove_step(id: StepId, counted: Int)
  | add_closure(Closure)
  | remove_closure(Closure)
  | record(Completion)
  | erase(Completion)
  | choose(hearing: HearingId, step: StepId, is_needed: Bool)
  | enter_order(hearing: HearingId, step: StepId, day: EnteredDay)
  | remove_order(hearing: HearingId, step: StepId)
  | adopt_example

// Whether the hearing and the steps that a change names are the same in both dockets. An id alone
// won't do, since a new hearing or step can be given that of a removed one.
pub fn Change.means_the_same(self, one: Docket, other: Docket) -> Bool {
  // So no edit is out of date if it's made from the grid that's saved.
  claim if one == other { result }

  match self {
    :rename_hearing(id, _)
      | :move_hearing(id, _)
      | :remove_hearing(id)
      | :finish_hearing(id, _)
      | :reopen_hearing(id) => one.hearing(id) == other.hearing(id)
    :add_step(step) => share_anchors(one, other, step)
    :save_step(step) => share_step(one, other, step.id) and share_anchors(one, other, step)
    :place_step(id, _) | :remove_step(id, _) => share_step(one, other, id)
    :record(done) | :erase(done) =>
      one.hearing(done.hearing) == other.hearing(done.hearing) and share_step(one, other, done.step)
    :choose(hearing, step, _) | :enter_order(hearing, step, _) | :remove_order(hearing, step) =>
      one.hearing(hearing) == other.hearing(hearing) and share_step(one, other, step)
    :add_hearing(_, _) | :add_closure(_) | :remove_closure(_) | :adopt_example => true
  }
}

fn Change.hearing_to_be_open(self) -> HearingId? {
  match self {
    :move_hearing(id, _) | :remove_hearing(id) | :finish_hearing(id, _) | :choose(id, _, _) => id
    :enter_order(id, _, _) | :remove_order(id, _) => id
    :record(done) | :erase(done) => done.hearing
    else => none
  }
}

fn share_step(one: Docket, other: Docket, id: StepId) -> Bool {
  one.rulebook.step(id) == other.rulebook.step(id)
}

fn share_anchors(one: Docket, other: Docket, step: Step) -> Bool {
  [step.deadline.anchor.step(), step.earliest?.anchor.step()].all(anchor => if anchor is some(id) {
    share_step(one, other, id)
  } else {
    true
  })
}

pub fn apply(edit docket: Docket, change: Change, today: Day) {
  // When an edit is refused, and that it then changes nothing.
  claim succeeds
    == (is_allowed(change, old docket, today) and not needs_reopening(change, old docket))
  claim if fails { identical(docket, old docket) }

  // No grid or edit can crash it. These two panic only if a sound rulebook has become unsound.
  claim never panics except [with_step_placed, without_step]

  // An edit does what it says to each part of the docket, and leaves all else as it was.
  spec was = old docket
  claim fails or steps_follow(change, was.rulebook.steps, docket.rulebook.steps)
  claim fails or closures_follow(change, was.calendar.closures, docket.calendar.closures)
  claim fails or hearings_follow(change, was.hearings, docket.hearings)
  claim fails or completions_follow(change, was.completions, docket.completions)
  claim fails or choices_follow(change, was.choices, docket.choices)
  claim fails or orders_follow(change, was.orders, docket.orders)
  claim docket.is_example == (was.is_example and change != :adopt_example)

  // The rest guard her record. Dates of completed steps never move. One stays until she removes it,
  // its hearing or its step, and none appears unless she records it.
  claim every kept in was.completions { docket.completions.has(kept) or removes(change, kept) }
  claim every found in docket.completions {
    was.completions.has(found) or (change == :record(found) and found.day <= today)
  }

  // A new one remembers the date that its hearing has now.
  claim if succeeds and change is :record(completion) {
    docket.hearing(completion.hearing)?.day == completion.hearing_day
  }

  // Removing a step takes just as many completions as she was told.
  claim if succeeds and change is :remove_step(_, counted) {
    docket.completions.size == was.completions.size - counted
  }

  // A finished hearing keeps its date, its choices, its orders and its record, but for a step
  // that's removed.
  claim every hearing in was.hearings {
    hearing.outcome is none or is_left_alone(hearing, change, was, docket)
  }

  if change.hearing_to_be_open() is some(id) and docket.hearing(id) is some(hearing) {
    if not hearing.is_open() { fail Refusal.finished }
    if change is :finish_hearing(_, :held) and today < hearing.day { fail Refusal.held_too_soon }
  }

  match change {
    :add_hearing(name, day) => docket.add_hearing(name, day)
    :rename_hearing(id, name) => docket.rename_hearing(id, name)
    :move_hearing(id, day) => docket.move_hearing(id, day)
    :remove_hearing(id) => docket.remove_hearing(id)
    :finish_hearing(id, outcome) => docket.set_outcome(id, outcome)
    :reopen_hearing(id) => docket.set_outcome(id, none)
    :add_step(draft) => {
      step = Step { ..draft, id: docket.new_step_id() }
      docket.set_rulebook(with_step(docket.rulebook, step))
    }
    :save_step(step) => {
      if docket.rulebook.step(step.id) is none { fail Refusal.gone }
      docket.set_rulebook(with_step(docket.rulebook, step))
    }
    :place_step(id, column) => docket.set_rulebook(with_step_placed(docket.rulebook, id, column))
    :remove_step(id, counted) => {
      rulebook = without_step(docket.rulebook, id)
      if docket.times_done(id) != counted { fail Refusal.miscounted }
      spec before = docket.completions
      docket.set_rulebook(rulebook)
      prove docket.completions == before.filter(it => it.step != id)
      proof counts_add_up(before, id)
    }
    :add_closure(closure) => if not docket.calendar.closures.has(closure) {
      docket.calendar.closures.push(closure)
    }
    :remove_closure(closure) => docket.calendar.closures.retain(other => other != closure)
    :record(completion) => {
      if completion.day > today { fail Refusal.in_future }
      hearing = docket.hearing(completion.hearing) else fail Refusal.gone
      if hearing.day != completion.hearing_day { fail Refusal.out_of_date }
      docket.record(completion)
    }
    :erase(completion) => docket.erase(completion)
    :choose(hearing, step, is_needed) => docket.choose(hearing, step, is_needed)
    :enter_order(hearing, step, day) => docket.enter_order(hearing, step, day)
    :remove_order(hearing, step) => docket.remove_order(hearing, step)
    :adopt_example => docket.is_example = false
  }
}

// Marks as held every open hearing that's dated before today.
pub fn holding_the_past(docket: Docket, today: Day) -> List<Change> {
  claim every change in result {
    any it in docket.hearings {
      change == :finish_hearing(it.id, :held) and it.outcome is none and it.day < today
    }
  }

  claim every it in docket.hearings {
    result.has(:finish_hearing(it.id, :held)) == (it.outcome is none and it.day < today)
  }

  claim result.size == docket.hearings.count(it => it.outcome is none and it.day < today)

  docket.hearings
    .filter(hearing => hearing.is_open() and hearing.day < today)
    .map(hearing => Change.finish_hearing(hearing.id, :held))
}

// The docket as a change would leave it, or none if that change would be refused.
pub fn preview(docket: Docket, change: Change, today: Day) -> Docket? {
  var changed = copy docket
  apply(edit changed, change, today) catch _ { return none }
  changed
}

fn with_step(rulebook: Rulebook, step: Step) -> Rulebook {
  rulebook.with_step(step) else fail why_refused(rulebook, step)
}

fn why_refused(rulebook: Rulebook, step: Step) -> Refusal {
  is_new = rulebook.step(step.id) is none
  if is_new and rulebook.steps.size >= max_steps { return :too_many_steps }
  if rulebook.namesake(step.id, step.name) is some(other) { return :name_taken(other.name) }
  for anchor in [some(step.deadline.anchor), step.earliest?.anchor] {
    if anchor?.step() is some(id) and id != step.id and rulebook.step(id) is none { return :gone }
  }

  :circle
}

fn with_step_placed(rulebook: Rulebook, id: StepId, column: Size) -> Rulebook {
  moved = rulebook.step(id) else fail Refusal.gone
  var steps = rulebook.steps.filter(step => step.id != id)
  steps.insert(min(column, steps.size), moved)
  Rulebook.of(steps) else panic("the order of the columns can't make a circle")
}

fn without_step(rulebook: Rulebook, id: StepId) -> Rulebook {
  if rulebook.steps.first_where(step => step.counts_from(id)) is some(follower) {
    fail Refusal.needed_by(follower.name)
  }

  Rulebook.of(rulebook.steps.filter(step => step.id != id))
    else panic("no step counted from the one that was removed")
}
