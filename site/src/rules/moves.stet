// What moving a hearing, or changing the closures, does to the steps.
import ./calendar { Calendar }
import ./cell { Cell }
import ./changes
import ./days { Day, EnteredDay }
import ./docket { Docket, Hearing }
import ./rulebook { Step }

pub data Shift { step: Step, before: Cell, after: Cell }

// Compares a hearing on its own day with the same hearing on another.
pub fn shifts(docket: Docket, hearing: Hearing, to: EnteredDay) -> List<Shift> {
  claim result.map(shift => shift.step) == docket.rulebook.steps
  claim every shift in result {
    shift.before == docket.schedule(hearing).cell(shift.step.id)
      and shift.after == docket.schedule(Hearing { ..hearing, day: to }).cell(shift.step.id)
  }

  // However far the hearing goes, each step was still done when it was done.
  claim every shift in result { shift.after.done == shift.before.done }
  claim every shift in result { shift.after.is_needed == shift.before.is_needed }

  // No move shifts a deadline that a judge has set.
  claim every shift in result { shift.after.deadline.order == shift.before.deadline.order }

  before = docket.schedule(hearing)
  after = docket.schedule(Hearing { ..hearing, day: to })
  docket.rulebook.steps.map(step => Shift {
    step,
    before: before.cell(step.id),
    after: after.cell(step.id),
  })
}

// The report has the very cells that the grid has before and after the move, whether it's asked for
// beforehand, as the planner does, or afterward.
pub proof fn a_report_matches_the_grid(
  docket: Docket,
  hearing: Hearing,
  to: EnteredDay,
  today: Day,
) {
  require docket.hearings.has(hearing) and hearing.is_open()

  claim changes.preview(docket, :move_hearing(hearing.id, to), today) is some(moved)
    and moved.hearing(hearing.id) is some(row)
    and every asked in [docket, moved] {
      every shift in shifts(asked, hearing, to) {
        shift.before == docket.schedule(hearing).cell(shift.step.id)
          and shift.after == moved.schedule(row).cell(shift.step.id)
      }
    }
}

pub fn Shift.moves_deadline(self) -> Bool {
  claim result == (@before.deadline.day() != @after.deadline.day())

  @before.deadline.day() != @after.deadline.day()
}

// Bringing a hearing forward can make an old completion good again.
pub fn Shift.counts_again(self) -> Bool {
  claim result
    == (@before.is_needed
      and @before.progress() is :too_old(_)
      and @after.progress() is not :too_old(_))

  @before.needs_repeating() and @after.progress() is not :too_old(_)
}

// What a day would cost.
pub data Outlook { repeats: Int, missed: Int }

pub fn outlook(docket: Docket, hearing: Hearing, to: EnteredDay, today: Day) -> Outlook {
  spec row = docket.schedule(Hearing { ..hearing, day: to }).cells.values()
  claim result.repeats == row.count(cell => cell.needs_repeating())
  claim result.missed == row.count(cell => cell.is_needed and not cell.can_be_on_time(today))

  cells = docket.schedule(Hearing { ..hearing, day: to }).cells
  Outlook {
    repeats: cells.count((_, cell) => cell.needs_repeating()),
    missed: cells.count((_, cell) => cell.is_missed(today)),
  }
}

// Counts the deadlines of the open hearings that another calendar would move.
pub fn deadlines_moved(docket: Docket, calendar: Calendar) -> Int {
  var changed = copy docket
  changed.calendar = calendar
  docket.open_hearings().sum(hearing => {
    after = changed.schedule(hearing)
    docket.schedule(hearing).cells
      .count((id, cell) => cell.deadline.day() != after.cell(id).deadline.day())
  })
}
