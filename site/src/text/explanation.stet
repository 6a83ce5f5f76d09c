// The sentences that explain a cell.
import ../rules/calendar { Calendar }
import ../rules/cell { Cell, Limit, Order }
import ../rules/days { Day, is_weekend }
import ../rules/rulebook { Rulebook }
import ../rules/schedule { Schedule }
import ../rules/trail { Footprint }
import ./dates
import ./wording { step_name }

pub fn conflict_text(cell: Cell, today: Day) -> Text? {
  if not cell.has_conflict() { return none }
  earliest = dates.short((try cell.earliest).day(), today)
  deadline = dates.short(cell.deadline.day(), today)
  limits = if cell.deadline.is_by_order() { "your rules and the order" } else { "your rules" }
  "No day fits {limits}. The earliest allowed date, {earliest}, is after the deadline, {deadline}."
}

pub fn progress_text(cell: Cell, today: Day) -> Text {
  if not cell.is_needed { return "Not needed for this hearing." }
  earliest = cell.earliest.map(limit => dates.short(limit.day(), today)) else ""
  days_left = cell.deadline.day() - today
  match cell.progress() {
    :on_time(day) => "Done on time, on {dates.short(day, today)}."
    :late(day) =>
      "Done on {dates.short(day, today)}, {span(day - cell.deadline.day())} after the deadline."
    :too_old(day) => too_old_text(cell, day, today)
    :not_done if days_left < 0 => "Overdue by {span(-days_left)}."
    :not_done if days_left == 0 => "Due today."
    :not_done if cell.is_too_early(today) =>
      "Due in {span(days_left)}, and not allowed before {earliest}."
    :not_done => "Due in {span(days_left)}."
  }
}

fn too_old_text(cell: Cell, day: Day, today: Day) -> Text {
  when = cell.earliest.map(limit => "on or after {dates.short(limit.day(), today)}")
    else "for the new date"
  purpose = match cell.done.last_where(work => work.day == day) {
    some(work) if cell.is_for_another_date(work) =>
      " {wording.purpose_text(work.hearing_day, today)}"
    else => ""
  }

  "Done on {dates.short(day, today)}{purpose}, which is too old. Repeat it {when}."
}

fn span(length: Int) -> Text { length.with_noun("calendar day", "calendar days") }

pub fn order_text(order: Order, today: Day) -> Text {
  given = "The order gives {dates.with_weekday(order.day, today)}."
  if order.due == order.day { return given }
  roll = wording.roll_text(if order.due < order.day { :backward } else { :forward })
  "{given} The court is closed then, so it {roll}, to {dates.with_weekday(order.due, today)}."
}

// Says which date a count began on.
pub fn start_text(limit: Limit, schedule: Schedule, rulebook: Rulebook) -> Text {
  match limit.rule.anchor {
    :hearing => "The hearing"
    :deadline_of(id) => "{step_name(id, rulebook)} is due"
    :completion_of(id) if schedule.cell(id).is_outstanding() =>
      "{step_name(id, rulebook)}, if done on its deadline"
    :completion_of(id) if schedule.cell(id).completed_on() is none =>
      "{step_name(id, rulebook)} isn't needed, so its deadline is used"
    :completion_of(id) => "{step_name(id, rulebook)} was done"
  }
}

// Says what happened on one day of a count. An ordinary court day needs no remark.
pub fn remark(footprint: Footprint, limit: Limit, calendar: Calendar) -> Text {
  reason = closed_for(footprint.day, calendar) else return ""
  if footprint.role is :rolled or footprint.day == limit.count.landed {
    return "{reason}, so it {wording.roll_text(limit.rule.period.roll)}"
  }

  match footprint.role {
    :skipped => "{reason}, not counted"
    :counted(_) => "{reason}, still counted"
    else => reason
  }
}

fn closed_for(day: Day, calendar: Calendar) -> Text? {
  if is_weekend(day) { "Weekend" } else { calendar.closure_on(day)?.name }
}
