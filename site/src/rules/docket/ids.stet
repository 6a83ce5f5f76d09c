// The ids that new hearings and steps are given.
part of docket

fn Docket.new_hearing_id(self) -> HearingId {
  claim every hearing in @hearings { hearing.id != result }

  HearingId(first_unused(@hearings.map(hearing => Int(hearing.id))))
}

pub fn Docket.new_step_id(self) -> StepId {
  claim every step in @rulebook.steps { step.id != result }

  StepId(first_unused(@rulebook.steps.map(step => Int(step.id))))
}

// A backup's ids can be any numbers, so there may be none above the largest.
fn first_unused(ids: [Int]) -> Int {
  claim not ids.has(result)

  var unused = 1
  sorted = ids.sorted()
  for at, id in sorted {
    invariant unused <= at + 1 and not sorted[..at].has(unused)

    if id == unused { unused += 1 }
  }

  unused
}
