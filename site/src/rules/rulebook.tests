import ./helpers { court_days }

// Step 0 stands for the hearing.
fn rule_from(step: Int) -> Rule {
  anchor: Anchor = if step == 0 { :hearing } else { :deadline_of(StepId(step)) }
  Rule { period: court_days(1), anchor }
}

fn step(id: Int, from: Int) -> Step {
  Step { id: StepId(id), name: "Step {id}", deadline: rule_from(from) }
}

test "a step can count from a column on either side of it" {
  rulebook = Rulebook.of([step(1, 2), step(2, 0), step(3, 1)]) else panic("there's no circle")
  expect rulebook.steps.map(it => Int(it.id)) == [1, 2, 3]
  expect rulebook.counting_order.map(it => Int(it.id)) == [2, 1, 3]
}

test "circles, missing steps and repeated ids are refused" {
  expect Rulebook.of([step(1, 1)]) is none
  expect Rulebook.of([step(1, 3), step(2, 1), step(3, 2)]) is none
  expect Rulebook.of([Step { ..step(1, 0), earliest: rule_from(2) }, step(2, 1)]) is none
  expect Rulebook.of([step(1, 7)]) is none
  expect Rulebook.of([step(1, 0), step(1, 0)]) is none
}

test "two names are the same if they differ only in case, spaces or how an accent was typed" {
  (name, is_same) =
    each(("Réunion", true), (" RÉUNION ", true), ("Re\u{301}union", true), ("Reunion", false))
  steps: List<Step> = [Step { ..step(1, 0), name: "Réunion" }, Step { ..step(2, 0), name }]
  expect (Rulebook.of(steps) is none) == is_same
}

test "steps are accepted whenever they all lead back to the hearing" {
  sources = [0, each(0..5), each(0..5), each(0..5), each(0..5)]
  ids = [1, 2, 3, 4]
  all_lead_back = ids.all(id => sources[sources[sources[sources[id]]]] == 0)
  expect (Rulebook.of(ids.map(id => step(id, sources[id]))) is not none) == all_lead_back
}

test "a changed step keeps its column, and a new one comes last" {
  rulebook = Rulebook.of([step(1, 0), step(2, 0)]) else panic("there's no circle")
  expect rulebook.with_step(step(1, 2))?.steps == [step(1, 2), step(2, 0)]
  expect rulebook.with_step(step(3, 1))?.steps == [step(1, 0), step(2, 0), step(3, 1)]
}

test "there can be a hundred steps, and no more" {
  expect Rulebook.of(List.filled_by(100, at => step(at + 1, at))) is not none
  expect Rulebook.of(List.filled_by(101, at => step(at + 1, at))) is none
}
