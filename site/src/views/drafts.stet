// A step and its rules as they're being typed, and the checks that come before they're saved.
import ../rules/counting { Direction, Length, Period, Unit }
import ../rules/rulebook { Anchor, Rule, Rulebook, Step, StepId }
import ../text/wording
import ./problem { Problem }

// `length` is none while its field is blank.
pub data RuleDraft {
  length: Length? = none,
  unit: Unit = :court_days,
  direction: Direction = :backward,
  anchor: Anchor = :hearing,
  roll: Direction = :backward,
}

fn RuleDraft.of(rule: Rule) -> RuleDraft {
  Period { length, unit, direction, roll } = rule.period
  RuleDraft { length, unit, direction, anchor: rule.anchor, roll }
}

pub fn RuleDraft.rule(self) -> Rule? { Rule { period: @period(try @length), anchor: @anchor } }

// A blank length goes as any length but 0 does.
pub fn RuleDraft.may_roll(self) -> Bool { @period(@length else 1).may_roll() }

fn RuleDraft.period(self, length: Length) -> Period {
  Period { length, unit: @unit, direction: @direction, roll: @roll }
}

// `earliest` keeps what she has typed, even while `has_earliest` is off.
pub data StepDraft {
  name: Text = "",
  deadline: RuleDraft = RuleDraft {},
  has_earliest: Bool = false,
  earliest: RuleDraft = RuleDraft { roll: :forward },
  is_on_request: Bool = false,
  repeats_on_move: Bool = false,
}

pub fn StepDraft.of(step: Step) -> StepDraft {
  draft = StepDraft {
    name: step.name,
    deadline: RuleDraft.of(step.deadline),
    is_on_request: step.is_on_request,
    repeats_on_move: step.repeats_on_move,
  }

  earliest = step.earliest else return draft
  StepDraft { ..draft, has_earliest: true, earliest: RuleDraft.of(earliest) }
}

// Fails with a Problem if a rule has no length. The name isn't checked, so that rules can be tried
// out before she has given one.
pub fn StepDraft.step(self, id: StepId) -> Step {
  deadline = @deadline.rule()
    else fail Problem { message: "Say how many days to count to the deadline." }
  if @has_earliest and @earliest.rule() is none {
    fail Problem { message: "Say how many days to count to the earliest date." }
  }

  Step {
    id,
    name: @name.trim(),
    deadline,
    earliest: if @has_earliest { @earliest.rule() } else { none },
    repeats_on_move: @repeats_on_move,
    is_on_request: @is_on_request,
  }
}

// The same, but first it fails if the name is blank or is another step's.
pub fn StepDraft.step_to_save(self, id: StepId, rulebook: Rulebook) -> Step {
  if @name.is_blank() { fail Problem { message: "Give the step a name." } }
  if rulebook.namesake(id, @name) is some(other) {
    fail Problem { message: wording.refusal_text(:name_taken(other.name)) }
  }

  @step(id)
}
