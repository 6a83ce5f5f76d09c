// The clerk's steps, which are the grid's columns, and the rules that date them.
import unicode
import ./counting { Period }

// Each step can count on from another, and this keeps the longest chain within the calendar.
pub const max_steps = 100

pub type StepId = distinct Int

// The date that a rule counts from.
pub type Anchor = hearing | deadline_of(StepId) | completion_of(StepId)

pub data Rule { period: Period, anchor: Anchor = :hearing }

// A step that has no `earliest` rule can be done at any time before its deadline. If it
// `repeats_on_move`, work counts only for the date that its hearing had when it was recorded. One
// that `is_on_request` isn't needed in a hearing until the clerk says so, or it has a completion.
pub data Step {
  key id: StepId,
  name: Text,
  deadline: Rule,
  earliest: Rule? = none,
  repeats_on_move: Bool = false,
  is_on_request: Bool = false,
}

pub fn Anchor.step(self) -> StepId? {
  match self {
    :hearing => none
    :deadline_of(id) | :completion_of(id) => id
  }
}

pub fn Step.counts_from(self, other: StepId) -> Bool {
  claim result == any anchor in [Anchor.deadline_of(other), :completion_of(other)] {
    @deadline.anchor == anchor or @earliest?.anchor == anchor
  }

  @deadline.anchor.step() == other or (@earliest is some(rule) and rule.anchor.step() == other)
}

// `steps` is in the order of the columns. `counting_order` has the same steps, each after those
// that it counts from. So no rule can count from a missing step, or in a circle.
pub type Rulebook { pub readonly steps: List<Step>, pub readonly counting_order: List<Step> }
  claim is_permutation(@counting_order, @steps)
  claim every at in 0..@counting_order.size {
    can_follow(@counting_order[at], @counting_order[..at])
  }
  claim @steps.size <= max_steps
  // The page refers to steps by name, so two with the same one couldn't be told apart.
  claim have_distinct_names(@steps)

pub spec fn have_distinct_names(steps: [Step]) -> Bool {
  steps.all_distinct(step => unicode.name_key(step.name))
}

pub fn Rulebook.empty() -> Rulebook { Rulebook { steps: [], counting_order: [] } }

// Returns none if the steps are too many, share a name, or can't be counted in any order.
pub fn Rulebook.of(take steps: List<Step>) -> Rulebook? {
  claim if result is some(rulebook) { rulebook.steps == steps }
  claim (result is not none) == make_a_rulebook(steps)

  if steps.size > max_steps { return none }
  if Set.of(steps.map(step => unicode.name_key(step.name))).size != steps.size { return none }
  var waiting = copy steps, counting_order = List<Step>()
  while not waiting.is_empty() {
    invariant is_permutation(counting_order + waiting, steps)

    prove every order: List<Step> {
      if is_counting_order(order, steps) { waiting.any(step => can_follow(step, counting_order)) }
    } by {
      some_step_can_follow(order, counting_order, waiting, order.size)
    }

    next = try waiting.find_where(step => can_follow(step, counting_order))
    counting_order.push(waiting.remove(next))
  }

  prove is_counting_order(counting_order, steps)
  Rulebook { steps, counting_order }
}

pub spec fn make_a_rulebook(steps: [Step]) -> Bool {
  steps.size <= 100
    and have_distinct_names(steps)
    and any order: List<Step> { is_counting_order(order, steps) }
}

spec fn is_counting_order(order: [Step], steps: [Step]) -> Bool {
  is_permutation(order, steps) and every at in 0..order.size { can_follow(order[at], order[..at]) }
}

// If there's any order that works, the first of its steps that's still waiting can be taken next.
proof fn some_step_can_follow(order: [Step], taken: [Step], waiting: [Step], upto: Int) {
  require is_counting_order(order, taken + waiting) and 0 <= upto <= order.size
  claim order[..upto].all(step => taken.has(step)) or waiting.any(step => can_follow(step, taken))
  claim (taken + waiting).all_distinct(step => step.id)

  if upto > 0 { some_step_can_follow(order, taken, waiting, upto - 1) }
}

pub proof fn has_distinct_ids(rulebook: Rulebook) {
  claim rulebook.steps.all_distinct(step => step.id)
}

pub fn Rulebook.step(self, id: StepId) -> Step? { @steps.first_where(step => step.id == id) }

// Finds another step that already has this name, apart from its case and the spaces around it.
pub fn Rulebook.namesake(self, id: StepId, name: Str) -> Step? {
  @steps.first_where(
    step => step.id != id and unicode.name_key(step.name) == unicode.name_key(name)
  )
}

// Returns none if `Rulebook.of` refuses the result. A new step becomes the last column.
pub fn Rulebook.with_step(self, step: Step) -> Rulebook? {
  claim (result is not none) == make_a_rulebook(with_saved(@steps, step))
  claim if result is some(rulebook) { rulebook.steps == with_saved(@steps, step) }

  var steps = copy @steps
  match steps.find_where(other => other.id == step.id) {
    some(column) => steps[column] = step
    none => steps.push(step)
  }

  prove steps == with_saved(@steps, step)
  Rulebook.of(steps)
}

pub spec fn with_saved(steps: [Step], step: Step) -> [Step] {
  if steps.all(it => it.id != step.id) { return steps + [step] }
  steps.map(it => if it.id == step.id { step } else { it })
}

fn can_follow(step: Step, earlier: [Step]) -> Bool {
  claim every id: StepId {
    if result and step.counts_from(id) { earlier.any(other => other.id == id) }
  }

  not earlier.any(other => other.id == step.id)
    and can_count(step.deadline, earlier)
    and (if step.earliest is some(rule) { can_count(rule, earlier) } else { true })
}

fn can_count(rule: Rule, earlier: [Step]) -> Bool {
  id = rule.anchor.step() else return true
  earlier.any(step => step.id == id)
}
