// Works out a hearing's row from what the docket holds.
part of docket

pub fn Docket.schedule(self, hearing: Hearing) -> Schedule {
  // Every cell has the dates that its rules give, and this hearing's own completions, choices and
  // orders.
  claim result.hearing_day == hearing.day
  claim every step in @rulebook.steps { result.follows(step, @calendar, @particulars(hearing.id)) }

  Schedule(@rulebook, @calendar, hearing.day, @particulars(hearing.id))
}

fn Docket.particulars(self, hearing: HearingId) -> Particulars {
  Particulars {
    done: @done_for(hearing),
    chosen: by_step(@choices, hearing, @rulebook.steps),
    ordered: by_step(@orders, hearing, @rulebook.steps),
  }
}

fn Docket.done_for(self, hearing: HearingId) -> List<(StepId, Work)> {
  claim every step: StepId {
    every work: Work {
      result.has((step, work)) == @completions.has(Completion {
        hearing,
        step,
        day: work.day,
        hearing_day: work.hearing_day,
      })
    }
  }

  @completions
    .filter(it => it.hearing == hearing)
    .map(it => (it.step, Work { day: it.day, hearing_day: it.hearing_day }))
}

// One hearing's share of the choices or the orders.
fn by_step<V: Equal + Copy>(
  by_cell: Map<(HearingId, StepId), V>,
  hearing: HearingId,
  steps: [Step],
) -> Map<StepId, V> {
  claim every step in steps { result.get(step.id) == by_cell.get((hearing, step.id)) }

  var found = Map<StepId, V>()
  for step in steps {
    if by_cell.get((hearing, step.id)) is some(value) { found[step.id] = value }
  }

  found
}
