// The work that's waiting, across all of the open hearings.
import ./cell { Cell }
import ./days { Day }
import ./docket { Docket, Hearing, is_needed_as_she_says }
import ./rulebook { Step }

pub const days_ahead = 14

pub data Item { hearing: Hearing, step: Step, cell: Cell }

// Each list is in the order of its deadlines.
pub data Agenda { troubled: List<Item>, upcoming: List<Item> }

pub fn Agenda.of(docket: Docket, today: Day) -> Agenda {
  // No cell of an open hearing is left off a list that it belongs on.
  claim are_listed(docket, docket.hearings, today, result.troubled, result.upcoming)

  claim every item in result.troubled {
    is_in_grid(item, docket) and item.cell.needs_attention(today)
  }

  claim every item in result.upcoming { is_in_grid(item, docket) and is_upcoming(item.cell, today) }
  claim is_by_deadline(result.troubled) and is_by_deadline(result.upcoming)

  var troubled = List<Item>(), upcoming = List<Item>()
  for row, hearing in docket.hearings {
    invariant are_listed(docket, docket.hearings[..row], today, troubled, upcoming)
    invariant every item in troubled {
      is_in_grid(item, docket) and item.cell.needs_attention(today)
    }

    invariant every item in upcoming { is_in_grid(item, docket) and is_upcoming(item.cell, today) }

    if not hearing.is_open() { continue }
    schedule = docket.schedule(hearing)
    for column, step in docket.rulebook.steps {
      invariant are_listed(docket, docket.hearings[..row], today, troubled, upcoming)
      invariant every earlier in docket.rulebook.steps[..column] {
        is_listed(docket, hearing, earlier, today, troubled, upcoming)
      }

      invariant every item in troubled {
        is_in_grid(item, docket) and item.cell.needs_attention(today)
      }

      invariant every item in upcoming {
        is_in_grid(item, docket) and is_upcoming(item.cell, today)
      }

      cell = schedule.cell(step.id)
      if cell.needs_attention(today) {
        troubled.push(Item { hearing, step, cell })
      } else if cell.is_outstanding() and cell.deadline.day() <= today + days_ahead {
        upcoming.push(Item { hearing, step, cell })
      }
    }
  }

  troubled.sort_by(item => item.cell.deadline.day())
  upcoming.sort_by(item => item.cell.deadline.day())
  Agenda { troubled, upcoming }
}

// Nobody is sent to work on a finished hearing, or on a step that it doesn't need.
pub proof fn lists_only_needed_work(docket: Docket, today: Day, item: Item) {
  require Agenda.of(docket, today).troubled.has(item) or Agenda.of(docket, today).upcoming.has(item)

  claim item.hearing.outcome is none
  claim if docket.schedule(item.hearing) returns _ { docket.needs(item.hearing.id, item.step) }

  is_needed_as_she_says(docket, item.hearing, item.step)
}

spec fn are_listed(
  docket: Docket,
  hearings: [Hearing],
  today: Day,
  troubled: [Item],
  upcoming: [Item],
) -> Bool {
  every hearing in hearings {
    every step in docket.rulebook.steps {
      hearing.outcome is not none or is_listed(docket, hearing, step, today, troubled, upcoming)
    }
  }
}

spec fn is_listed(
  docket: Docket,
  hearing: Hearing,
  step: Step,
  today: Day,
  troubled: [Item],
  upcoming: [Item],
) -> Bool {
  cell = docket.schedule(hearing).cells.get(step.id) else return false
  if cell.needs_attention(today) { return troubled.has(Item { hearing, step, cell }) }
  not is_upcoming(cell, today) or upcoming.has(Item { hearing, step, cell })
}

spec fn is_upcoming(cell: Cell, today: Day) -> Bool {
  cell.is_needed
    and cell.done.is_empty()
    and not cell.has_conflict()
    and today <= cell.deadline.day() <= today + 14
}

spec fn is_in_grid(item: Item, docket: Docket) -> Bool {
  docket.hearings.has(item.hearing)
    and item.hearing.outcome is none
    and docket.rulebook.steps.has(item.step)
    and docket.schedule(item.hearing).cells.get(item.step.id) == item.cell
}

spec fn is_by_deadline(items: [Item]) -> Bool {
  every at in 1..items.size {
    items[at - 1].cell.deadline.day() <= items[at].cell.deadline.day()
  }
}
