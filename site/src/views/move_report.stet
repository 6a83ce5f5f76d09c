// Says what a move does, or would do, to each of a hearing's steps.
import locale
import ../desk
import ../rules/days { Day }
import ../rules/moves { Shift }
import ../text/wording { Tone, deadline_text }
import ./step_cell { Flags }

// What a report can say of a step, in the order that it's said.
table Finding | label: Str                    | tone: Tone {
  too_old     | "Too old, and to be repeated" | :warning
  revived     | "No longer too old"           | :success
  impossible  | "No possible day"             | :danger
  overdue     | "Already overdue"             | :danger
  late        | "Done too late"               | :danger
  ordered     | "Set by order, and not moved" | :primary
}

// A step that isn't needed is left out of the findings.
fn Finding.is_true_of(self, shift: Shift, today: Day) -> Bool {
  shift.after.is_needed and match self {
    :too_old => shift.after.needs_repeating()
    :revived => shift.counts_again()
    :impossible => shift.after.has_conflict()
    :overdue => shift.after.is_overdue(today)
    :late => shift.after.progress() is :late(_)
    :ordered => shift.after.deadline.is_by_order()
  }
}

pub view MoveReport(shifts: [Shift]) {
  <div class="findings" role="status">
    for finding in Finding.all {
      names = shifts.filter(it => finding.is_true_of(it, desk.today)).map(it => it.step.name)
      if not names.is_empty() {
        <p class="alert {finding.tone.name}">
          <span>"{finding.label}: " <b>{locale.list(names)}</b></span>
        </p>
      } else if finding is :too_old {
        <p class="alert success">"No completed step needs repeating."</p>
      }
    }
  </div>
  <ul class="shifts">
    for shift in shifts key shift.step.id {
      <li>
        <div class="title"><b>{shift.step.name}</b><Flags cell={shift.after}/></div>
        if shift.moves_deadline() {
          <small>
            "Due "
            <del>{deadline_text(shift.before.deadline, desk.today)}</del>
            " → {deadline_text(shift.after.deadline, desk.today)}"
          </small>
        } else {
          <small class="muted">
            "Deadline stays {deadline_text(shift.after.deadline, desk.today)}"
          </small>
        }
      </li>
    }
  </ul>
}
