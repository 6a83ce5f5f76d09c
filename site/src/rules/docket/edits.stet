// The pieces of `changes.apply`, which has the claims about what they do. Each names its
// hearing and its step by id. If one that it needs is missing, it fails with `Refusal.gone` and
// changes nothing. Removing what has already gone does nothing.
part of docket

pub fn Docket.add_hearing(edit self, name: Str, day: EnteredDay) {
  @hearings.push(Hearing { id: @new_hearing_id(), name, day })
}

pub fn Docket.rename_hearing(edit self, id: HearingId, name: Str) {
  @hearings[@row_of(id)].name = name
}

pub fn Docket.move_hearing(edit self, id: HearingId, day: EnteredDay) {
  @hearings[@row_of(id)].day = day
}

pub fn Docket.set_outcome(edit self, id: HearingId, outcome: Outcome?) {
  @hearings[@row_of(id)].outcome = outcome
}

fn Docket.row_of(self, id: HearingId) -> Size {
  @hearings.find_where(hearing => hearing.id == id) else fail Refusal.gone
}

pub fn Docket.remove_hearing(edit self, id: HearingId) {
  @hearings.retain(hearing => hearing.id != id)
  @completions.retain(completion => completion.hearing != id)
  @choices.retain((cell, _) => cell.0 != id)
  @orders.retain((cell, _) => cell.0 != id)
}

// A step that's left out takes its completions, choices and orders with it.
pub fn Docket.set_rulebook(edit self, take rulebook: Rulebook) {
  @completions.retain(completion => rulebook.steps.any(step => step.id == completion.step))
  @choices.retain((cell, _) => rulebook.steps.any(step => step.id == cell.1))
  @orders.retain((cell, _) => rulebook.steps.any(step => step.id == cell.1))
  @rulebook = rulebook
}

pub fn Docket.choose(edit self, hearing: HearingId, step: StepId, is_needed: Bool) {
  if @hearing(hearing) is none or @rulebook.step(step) is none { fail Refusal.gone }
  @choices[(hearing, step)] = is_needed
}

// Marking a step done chooses that it's needed.
pub fn Docket.record(edit self, completion: Completion) {
  @choose(completion.hearing, completion.step, true)
  if not @completions.has(completion) { @completions.push(completion) }
}

pub fn Docket.erase(edit self, completion: Completion) {
  @completions.retain(other => other != completion)
}

// Entering an order chooses that its step is needed.
pub fn Docket.enter_order(edit self, hearing: HearingId, step: StepId, day: EnteredDay) {
  @choose(hearing, step, true)
  @orders[(hearing, step)] = day
}

pub fn Docket.remove_order(edit self, hearing: HearingId, step: StepId) {
  @orders.swap_remove((hearing, step))
}
