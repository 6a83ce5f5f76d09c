// What each edit is meant to do, in the order of the claims on `apply`. Its code uses none of this.
part of changes

spec fn is_allowed(change: Change, docket: Docket, today: Day) -> Bool {
  steps = docket.rulebook.steps
  match change {
    :rename_hearing(id, _) | :move_hearing(id, _) | :reopen_hearing(id) =>
      docket.hearings.any(it => it.id == id)
    :finish_hearing(id, outcome) =>
      docket.hearings.any(it => it.id == id and (outcome is :vacated or it.day <= today))
    :add_step(step) => make_a_rulebook(steps + [Step { ..step, id: docket.new_step_id() }])
    :save_step(step) =>
      steps.any(it => it.id == step.id) and make_a_rulebook(with_saved(steps, step))
    :place_step(id, _) => steps.any(it => it.id == id)
    :remove_step(id, counted) => steps.all(it => not it.counts_from(id))
      and counted == docket.completions.count(it => it.step == id)
    :record(done) => done.day <= today
      and docket.hearings.any(it => it.id == done.hearing and it.day == done.hearing_day)
      and steps.any(it => it.id == done.step)
    :choose(hearing, step, _) | :enter_order(hearing, step, _) =>
      docket.hearings.any(it => it.id == hearing) and steps.any(it => it.id == step)
    else => true
  }
}

spec fn needs_reopening(change: Change, docket: Docket) -> Bool {
  docket.hearings.any(
    it => it.outcome is not none and match change {
      :move_hearing(id, _) | :remove_hearing(id) | :finish_hearing(id, _) | :choose(id, _, _) =>
        id == it.id
      :enter_order(id, _, _) | :remove_order(id, _) => id == it.id
      :record(done) | :erase(done) => done.hearing == it.id
      else => false
    }
  )
}

spec fn steps_follow(change: Change, was: [Step], now: [Step]) -> Bool {
  match change {
    :add_step(step) => now.last() is some(added) and now == was + [Step { ..step, id: added.id }]
    :save_step(step) => now == was.map(it => if it.id == step.id { step } else { it })
    :place_step(id, column) => {
      others = was.filter(it => it.id != id)
      at = min(column, others.size)
      now.get(at) is some(moved) and moved.id == id and was.has(moved) and now.without(at) == others
    }
    :remove_step(id, _) => now == was.filter(it => it.id != id)
    else => now == was
  }
}

spec fn closures_follow(change: Change, was: [Closure], now: [Closure]) -> Bool {
  match change {
    :add_closure(closure) if not was.has(closure) => now == was + [closure]
    :remove_closure(closure) => now == was.filter(it => it != closure)
    else => now == was
  }
}

spec fn hearings_follow(change: Change, was: [Hearing], now: [Hearing]) -> Bool {
  match change {
    :add_hearing(name, day) =>
      now.last() is some(added) and now == was + [Hearing { id: added.id, name, day }]
    :rename_hearing(id, name) =>
      now == was.map(it => if it.id == id { Hearing { ..it, name } } else { it })
    :move_hearing(id, day) =>
      now == was.map(it => if it.id == id { Hearing { ..it, day } } else { it })
    :remove_hearing(id) => now == was.filter(it => it.id != id)
    :finish_hearing(id, outcome) =>
      now == was.map(it => if it.id == id { Hearing { ..it, outcome } } else { it })
    :reopen_hearing(id) =>
      now == was.map(it => if it.id == id { Hearing { ..it, outcome: none } } else { it })
    else => now == was
  }
}

// Only recording adds a completion, and only erasing it or removing its hearing or its step drops
// one. No choice, order, setting, finishing or reopening changes them.
spec fn completions_follow(change: Change, was: [Completion], now: [Completion]) -> Bool {
  match change {
    :record(done) if not was.has(done) => now == was + [done]
    :erase(_) | :remove_hearing(_) | :remove_step(_, _) =>
      now == was.filter(it => not removes(change, it))
    else => now == was
  }
}

spec fn removes_step(change: Change, step: StepId) -> Bool {
  change is :remove_step(id, _) and id == step
}

pub spec fn removes(change: Change, completion: Completion) -> Bool {
  change == :erase(completion)
    or change == :remove_hearing(completion.hearing)
    or removes_step(change, completion.step)
}

spec fn choices_follow(change: Change, was: Choices, now: Choices) -> Bool {
  every hearing: HearingId {
    every step: StepId {
      now.get((hearing, step)) == choice_after(change, was, hearing, step)
    }
  }
}

// A choice lasts until she makes another, marks the step done, enters an order, or removes its
// hearing or its step.
spec fn choice_after(change: Change, was: Choices, hearing: HearingId, step: StepId) -> Bool? {
  match change {
    :choose(row, column, is_needed) if row == hearing and column == step => is_needed
    :record(done) if done.hearing == hearing and done.step == step => true
    :enter_order(row, column, _) if row == hearing and column == step => true
    :remove_hearing(id) if id == hearing => none
    :remove_step(id, _) if id == step => none
    else => was.get((hearing, step))
  }
}

spec fn orders_follow(change: Change, was: Orders, now: Orders) -> Bool {
  every hearing: HearingId {
    every step: StepId {
      now.get((hearing, step)) == order_after(change, was, hearing, step)
    }
  }
}

// An order lasts until she changes it, or removes it, its hearing or its step.
spec fn order_after(change: Change, was: Orders, hearing: HearingId, step: StepId) -> EnteredDay? {
  match change {
    :enter_order(row, column, day) if row == hearing and column == step => day
    :remove_order(row, column) if row == hearing and column == step => none
    :remove_hearing(id) if id == hearing => none
    :remove_step(id, _) if id == step => none
    else => was.get((hearing, step))
  }
}

spec fn is_left_alone(hearing: Hearing, change: Change, was: Docket, now: Docket) -> Bool {
  now.hearings.any(it => it.id == hearing.id and it.day == hearing.day)
    and now.completions.all(it => it.hearing != hearing.id or was.completions.has(it))
    and was.completions.all(
      it => it.hearing != hearing.id or now.completions.has(it) or removes_step(change, it.step)
    )
    and every step: StepId {
      cell = (hearing.id, step)
      (now.choices.get(cell) == was.choices.get(cell)
          and now.orders.get(cell) == was.orders.get(cell))
        or removes_step(change, step)
    }
}

proof fn counts_add_up(completions: [Completion], id: StepId) {
  claim completions.filter(it => it.step != id).size
    == completions.size - completions.count(it => it.step == id)

  if not completions.is_empty() { counts_add_up(completions[..completions.size - 1], id) }
}
