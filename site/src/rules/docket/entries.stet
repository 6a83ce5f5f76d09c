// Makes a docket from parts that have been read, if they fit together.
part of docket

// A docket's parts, before they've been checked.
pub data Entries {
  steps: List<Step>,
  calendar: Calendar,
  hearings: List<Hearing>,
  completions: List<Completion>,
  choices: Choices = Map(),
  orders: Orders = Map(),
  is_example: Bool = false,
}

// The ids of a grid's rows and columns. Whatever names a cell that isn't among them is stray.
data Ids { hearings: Set<HearingId>, steps: Set<StepId> }

fn Entries.ids(self) -> Ids {
  Ids { hearings: Set.of(@hearings.map(it => it.id)), steps: Set.of(@steps.map(it => it.id)) }
}

fn Ids.has(self, cell: (HearingId, StepId)) -> Bool { @hearings.has(cell.0) and @steps.has(cell.1) }

pub fn Docket.of(take entries: Entries) -> Docket? {
  claim match result {
    some(docket) => docket.entries() == entries
    none => Rulebook.of(entries.steps) is none or not entries.all_fit()
  }

  ids = entries.ids()
  Entries { steps, calendar, hearings, completions, choices, orders, is_example } = take entries
  if ids.hearings.size != hearings.size or Set.of(completions).size != completions.size {
    return none
  }

  has_no_stray = completions.all(it => ids.has((it.hearing, it.step)))
    and choices.all((cell, _) => ids.has(cell))
    and orders.all((cell, _) => ids.has(cell))
  if not has_no_stray { return none }
  Docket {
    rulebook: try Rulebook.of(steps),
    calendar,
    hearings,
    completions,
    choices,
    orders,
    is_example,
  }
}

pub fn Docket.entries(self) -> Entries {
  Entries {
    steps: @rulebook.steps,
    calendar: @calendar,
    hearings: @hearings,
    completions: @completions,
    choices: @choices,
    orders: @orders,
    is_example: @is_example,
  }
}

spec fn Entries.all_fit(self) -> Bool {
  fit_together(@steps, @hearings, @completions)
    and cells_exist(@steps, @hearings, @choices)
    and cells_exist(@steps, @hearings, @orders)
}
