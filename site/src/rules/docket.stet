// Everything that the clerk has entered. No deadline is kept here, so none can go out of date.
import json { Json }
import unicode
import ./calendar { Calendar }
import ./cell { Work }
import ./days { EnteredDay }
import ./refusal { Refusal }
import ./rulebook { Rulebook, Step, StepId, have_distinct_names }
import ./schedule { Particulars, Schedule, only_one_row_is_right }
import ./stored { Stored }

part docket/entries, docket/mending, docket/rows, docket/row_proofs, docket/ids, docket/edits

pub type HearingId = distinct Int

pub table Outcome | label: Str {
  held            | "Held"
  vacated         | "Vacated"
}

// A hearing is open until the clerk finishes it, by giving it an outcome.
pub data Hearing { key id: HearingId, name: Text, day: EnteredDay, outcome: Outcome? = none }

pub fn Hearing.is_open(self) -> Bool { @outcome is none }

// `day` is when the step was done, and `hearing_day` is the date that the hearing had when that was
// recorded.
pub data Completion { hearing: HearingId, step: StepId, day: EnteredDay, hearing_day: EnteredDay }

pub fn Hearing.completion(self, step: StepId, day: EnteredDay) -> Completion {
  Completion { hearing: @id, step, day, hearing_day: @day }
}

// Whether a cell is needed, for each one that the clerk has chosen for.
pub type Choices = Map<(HearingId, StepId), Bool>

// The date that a judge's order gives, for each cell that has one.
pub type Orders = Map<(HearingId, StepId), EnteredDay>

// `is_example` stays true until the clerk says that the made-up rules are now hers.
pub type Docket {
  pub readonly rulebook: Rulebook,
  pub calendar: Calendar,
  pub readonly hearings: List<Hearing>,
  pub readonly completions: List<Completion>,
  pub readonly choices: Choices = Map(),
  pub readonly orders: Orders = Map(),
  pub is_example: Bool = false,
}
  claim fit_together(@rulebook.steps, @hearings, @completions)
  claim cells_exist(@rulebook.steps, @hearings, @choices)
  claim cells_exist(@rulebook.steps, @hearings, @orders)

// Nothing is listed twice, and each completion has its hearing and its step. A stray one would
// attach itself to the next hearing or step that was given its id.
spec fn fit_together(steps: [Step], hearings: [Hearing], completions: [Completion]) -> Bool {
  hearings.all_distinct(it => it.id)
    and completions.all_distinct(it => it)
    and every it in completions { is_a_cell(steps, hearings, (it.hearing, it.step)) }
}

// The same goes for a stray choice or order.
spec fn cells_exist<V>(
  steps: [Step],
  hearings: [Hearing],
  by_cell: Map<(HearingId, StepId), V>,
) -> Bool {
  every cell, _ in by_cell { is_a_cell(steps, hearings, cell) }
}

spec fn is_a_cell(steps: [Step], hearings: [Hearing], cell: (HearingId, StepId)) -> Bool {
  hearings.any(it => it.id == cell.0) and steps.any(it => it.id == cell.1)
}

pub fn Docket.empty() -> Docket {
  claim result.rulebook.steps.is_empty() and result.calendar.closures.is_empty()
  claim result.hearings.is_empty() and not result.is_example

  Docket { rulebook: Rulebook.empty(), calendar: Calendar {}, hearings: [], completions: [] }
}

pub fn Docket.hearing(self, id: HearingId) -> Hearing? {
  @hearings.first_where(hearing => hearing.id == id)
}

pub fn Docket.open_hearing(self, id: HearingId) -> Hearing? {
  @hearings.first_where(hearing => hearing.id == id and hearing.is_open())
}

// Only these have deadlines.
pub fn Docket.open_hearings(self) -> List<Hearing> {
  @hearings.filter(hearing => hearing.is_open())
}

// Counts a step's completions in every hearing, open or finished.
pub fn Docket.times_done(self, step: StepId) -> Size { @completions.count(it => it.step == step) }
