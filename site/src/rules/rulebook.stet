// The clerk's steps, which are the grid's columns, and the rules that date them.
import unicode
import ./counting { Period }

// Each step can count on from another, and this keeps the longest chain within the calendar.
pub const max_steps = 100

pub type StepId = distinct Int

// The date that a rule counts from.
pub type Anchor = hearing | deadline_of(StepId) | completion_of(StepId)

pub data Rule { period: Period, anchor: Anchor = :hearing }

// A step that has no `earliest` rule can be done at any time before its deadline.
pub data Step { key id: StepId, name: Text, deadline: Rule, earliest: Rule? = none }

pub fn Anchor.step(self) -> StepId? {
  match self {
    :hearing => none
    :deadline_of(id) | :completion_of(id) => id
  }
}

pub fn Step.counts_from(self, other: StepId) -> Bool {
  @deadline.anchor.step() == other or (@earliest is some(rule) and rule.anchor.step() == other)
}

// `steps` is in the order of the columns. `counting_order` has the same steps, each after those
// that it counts from. So no rule can count from a missing step, or in a circle.
pub type Rulebook { pub readonly steps: List<Step>, pub readonly counting_order: List<Step> }
  claim is_permutation(@counting_order, @steps)
  claim every at in 0..@counting_order.size {
    can_follow(@counting_order[at], @counting_order[..at])
  }
  claim @steps.size <= max_steps
  // The page refers to steps by name, so two with the same one couldn't be told apart.
  claim have_distinct_names(@steps)

pub spec fn have_distinct_names(steps: [Step]) -> Bool {
  steps.all_distinct(step => unicode.name_key(step.name))
}

pub fn Rulebook.empty() -> Rulebook { Rulebook { steps: [], counting_order: [] } }

// Returns none if the steps are too many, share a name, or can't be counted in any order.
pub fn Rulebook.of(take steps: List<Step>) -> Rulebook? {
  claim if result is some(rulebook) { rulebook.steps == steps }

  if steps.size > max_steps { return none }
  if Set.of(steps.map(step => unicode.name_key(step.name))).size != steps.size { return none }
  var waiting = copy steps, counting_order = List<Step>()
  while not waiting.is_empty() {
    invariant is_permutation(counting_order + waiting, steps)

    next = try waiting.find_where(step => can_follow(step, counting_order))
    counting_order.push(waiting.remove(next))
  }

  Rulebook { steps, counting_order }
}

pub fn Rulebook.step(self, id: StepId) -> Step? { @steps.first_where(step => step.id == id) }

// Finds another step that already has this name, apart from its case and the spaces around it.
pub fn Rulebook.namesake(self, id: StepId, name: Str) -> Step? {
  @steps.first_where(
    step => step.id != id and unicode.name_key(step.name) == unicode.name_key(name)
  )
}

// Returns none if `Rulebook.of` refuses the result. A new step becomes the last column.
pub fn Rulebook.with_step(self, step: Step) -> Rulebook? {
  var steps = copy @steps
  match steps.find_where(other => other.id == step.id) {
    some(column) => steps[column] = step
    none => steps.push(step)
  }

  Rulebook.of(steps)
}

fn can_follow(step: Step, earlier: [Step]) -> Bool {
  not earlier.any(other => other.id == step.id)
    and can_count(step.deadline, earlier)
    and (if step.earliest is some(rule) { can_count(rule, earlier) } else { true })
}

fn can_count(rule: Rule, earlier: [Step]) -> Bool {
  id = rule.anchor.step() else return true
  earlier.any(step => step.id == id)
}
