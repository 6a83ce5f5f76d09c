// Works out one row of the grid.
import ./calendar { Calendar }
import ./cell { Cell, Deadline, Limit, Order, Work }
import ./counting { count, is_counted, is_rolled, only_one_count_is_right, roll }
import ./days { Day, EnteredDay }
import ./rulebook { Anchor, Rule, Rulebook, Step, StepId }

pub data Schedule { hearing_day: Day, cells: Map<StepId, Cell> = Map() }

// What the clerk has entered in one hearing's cells. `done` has the steps that have been done, and
// when. `chosen` says whether a step is needed, where she has chosen, and `ordered` has the dates
// that orders give.
pub data Particulars {
  done: List<(StepId, Work)> = [],
  chosen: Map<StepId, Bool> = Map(),
  ordered: Map<StepId, EnteredDay> = Map(),
}

pub fn Schedule.new(
  rulebook: Rulebook,
  calendar: Calendar,
  hearing_day: Day,
  particulars: Particulars,
) -> Schedule {
  claim result.hearing_day == hearing_day
  claim every step in rulebook.steps { result.follows(step, calendar, particulars) }
  claim every id, _ in result.cells { rulebook.steps.any(step => step.id == id) }

  var schedule = Schedule { hearing_day }
  for at, step in rulebook.counting_order {
    invariant schedule.hearing_day == hearing_day
    invariant every earlier in rulebook.counting_order[..at] {
      schedule.follows(earlier, calendar, particulars)
    }

    work = work_on(particulars.done, step.id)
    is_needed = particulars.chosen.get(step.id) else (not step.is_on_request or not work.is_empty())
    schedule.cells[step.id] = Cell {
      deadline: Deadline {
        by_rule: schedule.limit_by(step.deadline, calendar),
        order: particulars.ordered.get(step.id).map(day => order_on(day, step.deadline, calendar)),
      },
      earliest: step.earliest.map(rule => schedule.limit_by(rule, calendar)),
      done: work,
      only_for: if step.repeats_on_move { hearing_day } else { none },
      is_needed,
    }
  }

  schedule
}

pub fn Schedule.cell(self, step: StepId) -> read Cell {
  @cells.get(step) else panic("the schedule has no such step")
}

fn Schedule.limit_by(self, rule: Rule, calendar: Calendar) -> Limit {
  (start, is_projected) = match rule.anchor {
    :hearing => (@hearing_day, false)
    :deadline_of(id) => (@cell(id).deadline.day(), @cell(id).deadline.is_projected())
    :completion_of(id) => match @cell(id).completed_on() {
      some(day) => (day, false)
      none => (@cell(id).deadline.day(), @cell(id).is_needed or @cell(id).deadline.is_projected())
    }
  }

  Limit { rule, count: count(calendar, start, rule.period), is_projected }
}

fn order_on(day: EnteredDay, rule: Rule, calendar: Calendar) -> Order {
  Order { day, due: roll(calendar, day, rule.period.roll_for_orders()) }
}

fn work_on(done: [(StepId, Work)], step: StepId) -> List<Work> {
  claim every work: Work { result.has(work) == done.has((step, work)) }

  done.filter(entry => entry.0 == step).map(entry => entry.1)
}

// The step's cell has the dates that its own rules and its own order give and no others, and its
// completions are as they were recorded.
pub spec fn Schedule.follows(
  self,
  step: Step,
  calendar: Calendar,
  particulars: Particulars,
) -> Bool {
  cell = @cells.get(step.id) else return false
  has_right_earliest = match (step.earliest, cell.earliest) {
    (some(rule), some(limit)) => @obeys(limit, rule, calendar)
    (none, none) => true
    else => false
  }

  has_right_order = match (particulars.ordered.get(step.id), cell.deadline.order) {
    (some(day), some(order)) => order.day == day
      and is_rolled(calendar, step.deadline.period.roll_for_orders(), day, order.due)
    (none, none) => true
    else => false
  }

  has_right_earliest
    and has_right_order
    and @obeys(cell.deadline.by_rule, step.deadline, calendar)
    and cell.done == work_on(particulars.done, step.id)
    and cell.is_needed
      == (particulars.chosen.get(step.id) else (not step.is_on_request or cell.done.size > 0))
    and cell.only_for == if step.repeats_on_move { some(@hearing_day) } else { none }
}

spec fn Schedule.obeys(self, limit: Limit, rule: Rule, calendar: Calendar) -> Bool {
  limit.rule == rule
    and @day_at(rule.anchor) == limit.count.start
    and is_counted(calendar, rule.period, limit.count)
    and limit.is_projected == @is_unsettled(rule.anchor)
}

spec fn Schedule.is_unsettled(self, anchor: Anchor) -> Bool {
  match anchor {
    :hearing => false
    :deadline_of(id) => @cells.get(id) is some(other) and other.deadline.is_projected()
    :completion_of(id) => @cells.get(id) is some(other)
      and other.progress() is :not_done | :too_old(_)
      and (other.is_needed or other.deadline.is_projected())
  }
}

spec fn Schedule.day_at(self, anchor: Anchor) -> Day? {
  id = anchor.step() else return @hearing_day
  other = try @cells.get(id)
  if anchor is :completion_of(_) and other.progress() is :on_time(day) | :late(day) { return day }
  other.deadline.day()
}

// Whether a step has the same dates in both rows, and the same completion counts.
pub spec fn Schedule.shares_dates(self, other: Schedule, step: StepId) -> Bool {
  mine = @cells.get(step) else return false
  theirs = other.cells.get(step) else return false
  mine.deadline.day() == theirs.deadline.day()
    and mine.earliest?.count.day == theirs.earliest?.count.day
    and mine.progress() == theirs.progress()
}

// The same work and the same orders give the same dates, whatever has been chosen.
pub proof fn only_one_row_is_right(
  rulebook: Rulebook,
  calendar: Calendar,
  one: Schedule,
  for_one: Particulars,
  other: Schedule,
  for_other: Particulars,
  upto: Int,
) {
  require one.hearing_day == other.hearing_day and for_one.done == for_other.done
  require 0 <= upto <= rulebook.counting_order.size
  require every step in rulebook.steps {
    one.follows(step, calendar, for_one)
      and other.follows(step, calendar, for_other)
      and for_one.ordered.get(step.id) == for_other.ordered.get(step.id)
  }

  claim every step in rulebook.counting_order[..upto] { one.shares_dates(other, step.id) }

  // With the same choices too, the cells are the same in every way.
  spec has_same_choices = every step in rulebook.steps {
    for_one.chosen.get(step.id) == for_other.chosen.get(step.id)
  }

  claim if has_same_choices {
    every step in rulebook.counting_order[..upto] {
      one.cells.get(step.id) == other.cells.get(step.id)
    }
  }

  if upto == 0 { return }
  only_one_row_is_right(rulebook, calendar, one, for_one, other, for_other, upto - 1)
  step = rulebook.counting_order[upto - 1]
  prove rulebook.steps.has(step)
  prove one.follows(step, calendar, for_one)
  prove other.follows(step, calendar, for_other)
  prove every id: StepId {
    if step.counts_from(id) { one.shares_dates(other, id) }
  }

  (mine, theirs) = (one.cells[step.id], other.cells[step.id])
  prove one.day_at(step.deadline.anchor) == other.day_at(step.deadline.anchor)
  only_one_count_is_right(
    calendar, step.deadline.period, mine.deadline.by_rule.count, theirs.deadline.by_rule.count,
  )
  if step.earliest is some(rule)
      and mine.earliest is some(first)
      and theirs.earliest is some(second) {
    only_one_count_is_right(calendar, rule.period, first.count, second.count)
  }

  prove mine.deadline.order == theirs.deadline.order
  prove mine.deadline.day() == theirs.deadline.day()
  prove mine.earliest?.count.day == theirs.earliest?.count.day
  prove mine.done == theirs.done and mine.only_for == theirs.only_for
  prove mine.progress() == theirs.progress()
  if has_same_choices {
    prove every id: StepId {
      if step.counts_from(id) { one.cells.get(id) == other.cells.get(id) }
    }

    prove mine.deadline == theirs.deadline
    prove mine.earliest == theirs.earliest
    prove mine == theirs
  }
}
