// What a judge's order does to the grid, and what it leaves alone.
import ./changes { Change }
import ./counting { Direction, Period, is_rolled }
import ./days { Day, EnteredDay }
import ./docket { Docket, Hearing, HearingId, has_the_same_dates }
import ./rulebook { Step, StepId }

// A cell is due by its own order if it has one, and otherwise by its rule.
pub proof fn an_order_is_the_deadline(docket: Docket, hearing: Hearing, step: Step) {
  require docket.rulebook.steps.has(step)

  claim docket.schedule(hearing).cells.get(step.id) is some(cell)
    and match docket.orders.get((hearing.id, step.id)) {
      some(day) => cell.deadline.order?.day == day
        and not cell.deadline.is_projected()
        and if docket.calendar.is_court_day(day) { cell.deadline.day() == day }
      none => cell.deadline.order is none and cell.deadline.day() == cell.deadline.by_rule.count.day
    }

  // Even by order, nothing is due on a day when the court is closed.
  claim docket.schedule(hearing).cells.get(step.id) is some(cell)
    and docket.calendar.is_court_day(cell.deadline.day())
}

// An order leaves the judge's date only in a way that the clerk's own rule gives.
pub proof fn an_order_rolls_only_her_way(docket: Docket, hearing: Hearing, step: Step) {
  require docket.rulebook.steps.has(step)

  // It's due on the nearest court day in that way. So she's never hurried, or given longer than the
  // judge gave, by a word that isn't in her rule.
  claim if docket.orders.get((hearing.id, step.id)) is some(day) {
    docket.schedule(hearing).cells.get(step.id) is some(cell) and every way: Direction {
      if gives_way(step.deadline.period, way) {
        is_rolled(docket.calendar, way, day, cell.deadline.day())
      }
    }
  }
}

// What a rule says as she reads it. One that counts court days still holds the `roll` that it had
// before she changed it, but doesn't show it.
spec fn gives_way(period: Period, way: Direction) -> Bool {
  match period.unit {
    :court_days if period.length > 0 => period.direction == way
    else => period.roll == way
  }
}

// Every cell of every other hearing stays just as it was.
pub proof fn an_order_changes_no_other_hearing(
  docket: Docket,
  change: Change,
  other: Hearing,
  today: Day,
) {
  require change is :enter_order(id, _, _) | :remove_order(id, _) and id != other.id

  claim if changes.preview(docket, change, today) is some(changed) {
    changed.hearings == docket.hearings and every step in docket.rulebook.steps {
      changed.schedule(other).cells.get(step.id) == docket.schedule(other).cells.get(step.id)
    }
  }

  if changes.preview(docket, change, today) is some(changed) {
    has_the_same_dates(docket, changed, other)
  }
}

// Once an order has been removed, every date in every hearing is what it was without one.
pub proof fn a_removed_order_leaves_no_date(
  docket: Docket,
  cell: (HearingId, StepId),
  day: EnteredDay,
  hearing: Hearing,
  today: Day,
) {
  require not docket.orders.has(cell)

  claim if changes.preview(docket, :enter_order(cell.0, cell.1, day), today) is some(ordered) {
    changes.preview(ordered, :remove_order(cell.0, cell.1), today) is some(removed)
      and every step in docket.rulebook.steps {
        if docket.schedule(hearing) returns before {
          if removed.schedule(hearing) returns after { before.shares_dates(after, step.id) }
        }
      }
  }

  ordered = changes.preview(docket, :enter_order(cell.0, cell.1, day), today) else return
  removed = changes.preview(ordered, :remove_order(cell.0, cell.1), today) else return
  has_the_same_dates(docket, removed, hearing)
}
