// Says what a move does, or would do, to each of a hearing's steps.
import locale
import ../desk
import ../rules/moves { Shift }
import ./step_cell { Flags, deadline_text }

pub view MoveReport(shifts: [Shift]) {
  live stale = names_where(shifts, shift => shift.after.needs_repeating())
  live revived = names_where(shifts, shift => shift.counts_again())
  live impossible = names_where(shifts, shift => shift.after.has_conflict())
  live overdue = names_where(shifts, shift => shift.after.is_overdue(desk.today))
  live late = names_where(shifts, shift => shift.after.progress() is :late(_))
  live ordered = names_where(shifts, shift => shift.after.deadline.is_by_order())

  <div class="findings" role="status">
    if @stale is some(names) {
      <p class="alert warning"><span>"Too old, and to be repeated: " <b>{names}</b></span></p>
    } else {
      <p class="alert success">"No completed step needs repeating."</p>
    }
    if @revived is some(names) {
      <p class="alert success"><span>"No longer too old: " <b>{names}</b></span></p>
    }
    if @impossible is some(names) {
      <p class="alert danger"><span>"No possible day: " <b>{names}</b></span></p>
    }
    if @overdue is some(names) {
      <p class="alert danger"><span>"Already overdue: " <b>{names}</b></span></p>
    }
    if @late is some(names) {
      <p class="alert danger"><span>"Done too late: " <b>{names}</b></span></p>
    }
    if @ordered is some(names) {
      <p class="alert primary"><span>"Set by order, and not moved: " <b>{names}</b></span></p>
    }
  </div>
  <ul class="shifts">
    for shift in shifts key shift.step.id {
      <li>
        <div class="title"><b>{shift.step.name}</b><Flags cell={shift.after}/></div>
        if shift.moves_deadline() {
          <small>
            "Due "
            <del>{deadline_text(shift.before.deadline)}</del>
            " → {deadline_text(shift.after.deadline)}"
          </small>
        } else {
          <small class="muted">"Deadline stays {deadline_text(shift.after.deadline)}"</small>
        }
      </li>
    }
  </ul>
}

// A step that isn't needed is left out of the findings.
fn names_where(shifts: [Shift], is_wanted: fn(Shift) -> Bool) -> Text? {
  names =
    shifts.filter(shift => shift.after.is_needed and is_wanted(shift)).map(shift => shift.step.name)
  if names.is_empty() { none } else { locale.list(names) }
}
