// What's true of every hearing's row.
part of docket

pub proof fn is_needed_as_she_says(docket: Docket, hearing: Hearing, step: Step) {
  require docket.rulebook.steps.has(step)

  claim docket.schedule(hearing).cells.get(step.id) is some(cell)
    and cell.is_needed == docket.needs(hearing.id, step)

  prove docket.schedule(hearing).follows(step, docket.calendar, docket.particulars(hearing.id))
}

// The clerk's choice for a cell wins over its step's setting.
pub spec fn Docket.needs(self, hearing: HearingId, step: Step) -> Bool {
  if @choices.get((hearing, step.id)) is some(chosen) { return chosen }
  not step.is_on_request or @completions.any(it => it.hearing == hearing and it.step == step.id)
}

// In a step that repeats on a move, work done for one hearing date never counts for another.
pub proof fn work_counts_for_one_date(docket: Docket, hearing: Hearing, step: Step) {
  require docket.rulebook.steps.has(step) and step.repeats_on_move

  claim docket.schedule(hearing).cells.get(step.id) is some(cell)
    and if cell.progress() is :on_time(day) | :late(day) {
      any it in docket.completions {
        it.hearing == hearing.id
          and it.step == step.id
          and it.day == day
          and it.hearing_day == hearing.day
      }
    }
}

// A row's dates rest on the rules, the closures, its completions and its own orders, and on nothing
// else.
pub proof fn has_the_same_dates(one: Docket, other: Docket, hearing: Hearing) {
  require identical(one.rulebook, other.rulebook) and identical(one.calendar, other.calendar)
  require identical(one.completions, other.completions)
  require every step: StepId {
    one.orders.get((hearing.id, step)) == other.orders.get((hearing.id, step))
  }

  claim every step in one.rulebook.steps {
    one.schedule(hearing).shares_dates(other.schedule(hearing), step.id)
  }

  // The rest of it rests only on its own choices as well.
  claim if every step: StepId {
    one.choices.get((hearing.id, step)) == other.choices.get((hearing.id, step))
  } {
    every step in one.rulebook.steps {
      one.schedule(hearing).cells.get(step.id) == other.schedule(hearing).cells.get(step.id)
    }
  }

  only_one_row_is_right(
    one.rulebook,
    one.calendar,
    one.schedule(hearing),
    one.particulars(hearing.id),
    other.schedule(hearing),
    other.particulars(hearing.id),
    one.rulebook.counting_order.size,
  )
}
