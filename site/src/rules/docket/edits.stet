// The pieces of `changes.apply`, which has the claims about what they do.
part of docket

pub fn Docket.add_hearing(edit self, name: Str, day: EnteredDay) {
  @hearings.push(Hearing { id: @new_hearing_id(), name, day })
}

pub fn Docket.rename_hearing(edit self, row: Size, name: Str) {
  require row < @hearings.size

  @hearings[row].name = name
}

pub fn Docket.move_hearing(edit self, row: Size, day: EnteredDay) {
  require row < @hearings.size

  @hearings[row].day = day
}

pub fn Docket.set_outcome(edit self, row: Size, outcome: Outcome?) {
  require row < @hearings.size

  @hearings[row].outcome = outcome
}

pub fn Docket.remove_hearing(edit self, id: HearingId) {
  @hearings.retain(hearing => hearing.id != id)
  @completions.retain(completion => completion.hearing != id)
  @choices.retain((cell, _) => cell.0 != id)
  @orders.retain((cell, _) => cell.0 != id)
}

// A step that's left out takes its completions, choices and orders with it.
pub fn Docket.set_rulebook(edit self, take rulebook: Rulebook) {
  @completions.retain(completion => rulebook.steps.any(step => step.id == completion.step))
  @choices.retain((cell, _) => rulebook.steps.any(step => step.id == cell.1))
  @orders.retain((cell, _) => rulebook.steps.any(step => step.id == cell.1))
  @rulebook = rulebook
}

// Returns false if the hearing or the step is missing.
pub fn Docket.choose(edit self, hearing: HearingId, step: StepId, is_needed: Bool) -> Bool {
  if @hearing(hearing) is none or @rulebook.step(step) is none { return false }
  @choices[(hearing, step)] = is_needed
  true
}

// Marking a step done chooses that it's needed. Returns false if the completion's hearing or step
// is missing.
pub fn Docket.record(edit self, completion: Completion) -> Bool {
  if not @choose(completion.hearing, completion.step, true) { return false }
  if not @completions.has(completion) { @completions.push(completion) }
  true
}

pub fn Docket.erase(edit self, completion: Completion) {
  @completions.retain(other => other != completion)
}

// Entering an order chooses that its step is needed. Returns false if the hearing or the step is
// missing.
pub fn Docket.enter_order(edit self, hearing: HearingId, step: StepId, day: EnteredDay) -> Bool {
  if not @choose(hearing, step, true) { return false }
  @orders[(hearing, step)] = day
  true
}

pub fn Docket.remove_order(edit self, hearing: HearingId, step: StepId) {
  @orders.swap_remove((hearing, step))
}
