// Everything that the clerk has entered. No deadline is kept here, so none can go out of date.
import json { Json }
import unicode
import ./calendar { Calendar }
import ./cell { Work }
import ./days { EnteredDay }
import ./rulebook { Rulebook, Step, StepId, have_distinct_names }
import ./schedule { Particulars, Schedule, only_one_row_is_right }
import ./stored { Stored }

pub type HearingId = distinct Int

pub table Outcome | label: Str {
  held            | "Held"
  vacated         | "Vacated"
}

// A hearing is open until the clerk finishes it, by giving it an outcome.
pub data Hearing { key id: HearingId, name: Text, day: EnteredDay, outcome: Outcome? = none }

pub fn Hearing.is_open(self) -> Bool { @outcome is none }

// `day` is when the step was done, and `hearing_day` is the date that the hearing had when that was
// recorded.
pub data Completion { hearing: HearingId, step: StepId, day: EnteredDay, hearing_day: EnteredDay }

pub fn Hearing.completion(self, step: StepId, day: EnteredDay) -> Completion {
  Completion { hearing: @id, step, day, hearing_day: @day }
}

// Whether a cell is needed, for each one that the clerk has chosen for.
pub type Choices = Map<(HearingId, StepId), Bool>

// The date that a judge's order gives, for each cell that has one.
pub type Orders = Map<(HearingId, StepId), EnteredDay>

// `is_example` stays true until the clerk says that the made-up rules are now hers.
pub type Docket {
  pub readonly rulebook: Rulebook,
  pub calendar: Calendar,
  pub readonly hearings: List<Hearing>,
  pub readonly completions: List<Completion>,
  pub readonly choices: Choices = Map(),
  pub readonly orders: Orders = Map(),
  pub is_example: Bool = false,
}
  claim fit_together(@rulebook.steps, @hearings, @completions)
  claim cells_exist(@rulebook.steps, @hearings, @choices)
  claim cells_exist(@rulebook.steps, @hearings, @orders)

// Nothing is listed twice, and each completion has its hearing and its step. A stray one would
// attach itself to the next hearing or step that was given its id.
spec fn fit_together(steps: [Step], hearings: [Hearing], completions: [Completion]) -> Bool {
  hearings.all_distinct(it => it.id)
    and completions.all_distinct(it => it)
    and every it in completions { is_a_cell(steps, hearings, (it.hearing, it.step)) }
}

// The same goes for a stray choice or order.
spec fn cells_exist<V>(
  steps: [Step],
  hearings: [Hearing],
  by_cell: Map<(HearingId, StepId), V>,
) -> Bool {
  every cell, _ in by_cell { is_a_cell(steps, hearings, cell) }
}

spec fn is_a_cell(steps: [Step], hearings: [Hearing], cell: (HearingId, StepId)) -> Bool {
  hearings.any(it => it.id == cell.0) and steps.any(it => it.id == cell.1)
}

// A docket's parts, before they've been checked.
pub data Entries {
  steps: List<Step>,
  calendar: Calendar,
  hearings: List<Hearing>,
  completions: List<Completion>,
  choices: Choices = Map(),
  orders: Orders = Map(),
  is_example: Bool = false,
}

// The ids of a grid's rows and columns. Whatever names a cell that isn't among them is stray.
data Ids { hearings: Set<HearingId>, steps: Set<StepId> }

fn Entries.ids(self) -> Ids {
  Ids { hearings: Set.of(@hearings.map(it => it.id)), steps: Set.of(@steps.map(it => it.id)) }
}

fn Ids.has(self, cell: (HearingId, StepId)) -> Bool { @hearings.has(cell.0) and @steps.has(cell.1) }

// Drops what's stray or repeated, and numbers the steps that share a name.
fn Entries.mended(take self) -> Entries {
  claim every found in result.completions { @completions.has(found) }
  claim every kept in @completions {
    result.completions.has(kept) or not is_a_cell(@steps, @hearings, (kept.hearing, kept.step))
  }

  claim lacks_only_strays(self, @choices, result.choices)
  claim lacks_only_strays(self, @orders, result.orders)

  // No hearing, closure or rule is lost on the way.
  claim result.hearings == @hearings and result.calendar == @calendar
  claim differ_only_in_name(result.steps, @steps)
  claim if @all_fit() and have_distinct_names(@steps) { result == self }

  ids = @ids()
  Entries {
    ..self,
    steps: with_names_apart(@steps),
    completions: Set.of(@completions.filter(it => ids.has((it.hearing, it.step)))).into_list(),
    choices: @choices.filter((cell, _) => ids.has(cell)),
    orders: @orders.filter((cell, _) => ids.has(cell)),
  }
}

spec fn Entries.all_fit(self) -> Bool {
  fit_together(@steps, @hearings, @completions)
    and cells_exist(@steps, @hearings, @choices)
    and cells_exist(@steps, @hearings, @orders)
}

spec fn lacks_only_strays<V: Equal>(
  entries: Entries,
  was: Map<(HearingId, StepId), V>,
  now: Map<(HearingId, StepId), V>,
) -> Bool {
  (every cell, value in now { was.get(cell) == value }) and every cell, value in was {
    now.get(cell) == value or not is_a_cell(entries.steps, entries.hearings, cell)
  }
}

spec fn differ_only_in_name(some_steps: [Step], others: [Step]) -> Bool {
  some_steps.size == others.size
    and every at, step in some_steps { Step { ..step, name: others[at].name } == others[at] }
}

fn with_names_apart(steps: [Step]) -> List<Step> {
  claim differ_only_in_name(result, steps)
  claim if have_distinct_names(steps) { result == steps }

  var renamed = List<Step>(), taken = Set<Text>()
  for at, step in steps {
    invariant if have_distinct_names(steps) { renamed == steps[..at] }
    invariant every key in taken { renamed.any(it => unicode.name_key(it.name) == key) }

    name = free_name(step.name, taken)
    taken.add(unicode.name_key(name))
    renamed.push(Step { ..step, name })
  }

  renamed
}

fn free_name(wanted: Str, taken: Set<Text>) -> Text {
  if not taken.has(unicode.name_key(wanted)) { return wanted }
  var number = 2
  loop {
    name = "{wanted.trim()} ({number})"
    if not taken.has(unicode.name_key(name)) { return name }
    number += 1
  }
}

pub Docket is Json

// What's saved in the browser may be the clerk's only copy, so it's mended rather than refused.
pub Docket is StandIn {
  fn stand_in(self) -> Stored { Stored.of(@entries()) }

  fn from_stand_in(take stored: Stored) -> Docket? { Docket.of(stored.entries().mended()) }
}

pub fn Docket.empty() -> Docket {
  claim result.rulebook.steps.is_empty() and result.calendar.closures.is_empty()
  claim result.hearings.is_empty() and not result.is_example

  Docket { rulebook: Rulebook.empty(), calendar: Calendar {}, hearings: [], completions: [] }
}

pub fn Docket.of(take entries: Entries) -> Docket? {
  claim match result {
    some(docket) => docket.entries() == entries
    none => Rulebook.of(entries.steps) is none or not entries.all_fit()
  }

  ids = entries.ids()
  Entries { steps, calendar, hearings, completions, choices, orders, is_example } = take entries
  if ids.hearings.size != hearings.size or Set.of(completions).size != completions.size {
    return none
  }

  has_no_stray = completions.all(it => ids.has((it.hearing, it.step)))
    and choices.all((cell, _) => ids.has(cell))
    and orders.all((cell, _) => ids.has(cell))
  if not has_no_stray { return none }
  Docket {
    rulebook: try Rulebook.of(steps),
    calendar,
    hearings,
    completions,
    choices,
    orders,
    is_example,
  }
}

pub fn Docket.entries(self) -> Entries {
  Entries {
    steps: @rulebook.steps,
    calendar: @calendar,
    hearings: @hearings,
    completions: @completions,
    choices: @choices,
    orders: @orders,
    is_example: @is_example,
  }
}

pub fn Docket.hearing(self, id: HearingId) -> Hearing? {
  @hearings.first_where(hearing => hearing.id == id)
}

pub fn Docket.open_hearing(self, id: HearingId) -> Hearing? {
  @hearings.first_where(hearing => hearing.id == id and hearing.is_open())
}

// Only these have deadlines.
pub fn Docket.open_hearings(self) -> List<Hearing> {
  @hearings.filter(hearing => hearing.is_open())
}

// Counts a step's completions in every hearing, open or finished.
pub fn Docket.times_done(self, step: StepId) -> Size { @completions.count(it => it.step == step) }

pub fn Docket.schedule(self, hearing: Hearing) -> Schedule {
  // Every cell has the dates that its rules give, and this hearing's own completions, choices and
  // orders.
  claim result.hearing_day == hearing.day
  claim every step in @rulebook.steps { result.follows(step, @calendar, @particulars(hearing.id)) }

  Schedule(@rulebook, @calendar, hearing.day, @particulars(hearing.id))
}

pub proof fn is_needed_as_she_says(docket: Docket, hearing: Hearing, step: Step) {
  require docket.rulebook.steps.has(step)

  claim docket.schedule(hearing).cells.get(step.id) is some(cell)
    and cell.is_needed == docket.needs(hearing.id, step)

  prove docket.schedule(hearing).follows(step, docket.calendar, docket.particulars(hearing.id))
}

// The clerk's choice for a cell wins over its step's setting.
pub spec fn Docket.needs(self, hearing: HearingId, step: Step) -> Bool {
  if @choices.get((hearing, step.id)) is some(chosen) { return chosen }
  not step.is_on_request or @completions.any(it => it.hearing == hearing and it.step == step.id)
}

// In a step that repeats on a move, work done for one hearing date never counts for another.
pub proof fn work_counts_for_one_date(docket: Docket, hearing: Hearing, step: Step) {
  require docket.rulebook.steps.has(step) and step.repeats_on_move

  claim docket.schedule(hearing).cells.get(step.id) is some(cell)
    and if cell.progress() is :on_time(day) | :late(day) {
      any it in docket.completions {
        it.hearing == hearing.id
          and it.step == step.id
          and it.day == day
          and it.hearing_day == hearing.day
      }
    }
}

// A row's dates rest on the rules, the closures, its completions and its own orders, and on nothing
// else.
pub proof fn has_the_same_dates(one: Docket, other: Docket, hearing: Hearing) {
  require identical(one.rulebook, other.rulebook) and identical(one.calendar, other.calendar)
  require identical(one.completions, other.completions)
  require every step: StepId {
    one.orders.get((hearing.id, step)) == other.orders.get((hearing.id, step))
  }

  claim every step in one.rulebook.steps {
    one.schedule(hearing).shares_dates(other.schedule(hearing), step.id)
  }

  // The rest of it rests only on its own choices as well.
  claim if every step: StepId {
    one.choices.get((hearing.id, step)) == other.choices.get((hearing.id, step))
  } {
    every step in one.rulebook.steps {
      one.schedule(hearing).cells.get(step.id) == other.schedule(hearing).cells.get(step.id)
    }
  }

  only_one_row_is_right(
    one.rulebook,
    one.calendar,
    one.schedule(hearing),
    one.particulars(hearing.id),
    other.schedule(hearing),
    other.particulars(hearing.id),
    one.rulebook.counting_order.size,
  )
}

fn Docket.particulars(self, hearing: HearingId) -> Particulars {
  Particulars {
    done: @done_for(hearing),
    chosen: by_step(@choices, hearing, @rulebook.steps),
    ordered: by_step(@orders, hearing, @rulebook.steps),
  }
}

fn Docket.done_for(self, hearing: HearingId) -> List<(StepId, Work)> {
  claim every step: StepId {
    every work: Work {
      result.has((step, work)) == @completions.has(Completion {
        hearing,
        step,
        day: work.day,
        hearing_day: work.hearing_day,
      })
    }
  }

  @completions
    .filter(it => it.hearing == hearing)
    .map(it => (it.step, Work { day: it.day, hearing_day: it.hearing_day }))
}

// One hearing's share of the choices or the orders.
fn by_step<V: Equal + Copy>(
  by_cell: Map<(HearingId, StepId), V>,
  hearing: HearingId,
  steps: [Step],
) -> Map<StepId, V> {
  claim every step in steps { result.get(step.id) == by_cell.get((hearing, step.id)) }

  var found = Map<StepId, V>()
  for step in steps {
    if by_cell.get((hearing, step.id)) is some(value) { found[step.id] = value }
  }

  found
}

fn Docket.new_hearing_id(self) -> HearingId {
  claim every hearing in @hearings { hearing.id != result }

  HearingId(first_unused(@hearings.map(hearing => Int(hearing.id))))
}

pub fn Docket.new_step_id(self) -> StepId {
  claim every step in @rulebook.steps { step.id != result }

  StepId(first_unused(@rulebook.steps.map(step => Int(step.id))))
}

// A backup's ids can be any numbers, so there may be none above the largest.
fn first_unused(ids: [Int]) -> Int {
  claim not ids.has(result)

  var unused = 1
  sorted = ids.sorted()
  for at, id in sorted {
    invariant unused <= at + 1 and not sorted[..at].has(unused)

    if id == unused { unused += 1 }
  }

  unused
}

// The edits below are the pieces of `changes.apply`, which has the claims about what they do.

pub fn Docket.add_hearing(edit self, name: Str, day: EnteredDay) {
  @hearings.push(Hearing { id: @new_hearing_id(), name, day })
}

pub fn Docket.rename_hearing(edit self, row: Size, name: Str) {
  require row < @hearings.size

  @hearings[row].name = name
}

pub fn Docket.move_hearing(edit self, row: Size, day: EnteredDay) {
  require row < @hearings.size

  @hearings[row].day = day
}

pub fn Docket.set_outcome(edit self, row: Size, outcome: Outcome?) {
  require row < @hearings.size

  @hearings[row].outcome = outcome
}

pub fn Docket.remove_hearing(edit self, id: HearingId) {
  @hearings.retain(hearing => hearing.id != id)
  @completions.retain(completion => completion.hearing != id)
  @choices.retain((cell, _) => cell.0 != id)
  @orders.retain((cell, _) => cell.0 != id)
}

// A step that's left out takes its completions, choices and orders with it.
pub fn Docket.set_rulebook(edit self, take rulebook: Rulebook) {
  @completions.retain(completion => rulebook.steps.any(step => step.id == completion.step))
  @choices.retain((cell, _) => rulebook.steps.any(step => step.id == cell.1))
  @orders.retain((cell, _) => rulebook.steps.any(step => step.id == cell.1))
  @rulebook = rulebook
}

// Returns false if the hearing or the step is missing.
pub fn Docket.choose(edit self, hearing: HearingId, step: StepId, is_needed: Bool) -> Bool {
  if @hearing(hearing) is none or @rulebook.step(step) is none { return false }
  @choices[(hearing, step)] = is_needed
  true
}

// Marking a step done chooses that it's needed. Returns false if the completion's hearing or step
// is missing.
pub fn Docket.record(edit self, completion: Completion) -> Bool {
  if not @choose(completion.hearing, completion.step, true) { return false }
  if not @completions.has(completion) { @completions.push(completion) }
  true
}

pub fn Docket.erase(edit self, completion: Completion) {
  @completions.retain(other => other != completion)
}

// Entering an order chooses that its step is needed. Returns false if the hearing or the step is
// missing.
pub fn Docket.enter_order(edit self, hearing: HearingId, step: StepId, day: EnteredDay) -> Bool {
  if not @choose(hearing, step, true) { return false }
  @orders[(hearing, step)] = day
  true
}

pub fn Docket.remove_order(edit self, hearing: HearingId, step: StepId) {
  @orders.swap_remove((hearing, step))
}
