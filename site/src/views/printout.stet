// A browser repeats the headings on each printed sheet only if they take under a quarter of it.
// These estimates keep them within that, and test/printing.mjs tries them on real sheets.
import ../rules/rulebook { Rulebook, Step }
import ../text/wording
import ./step_cell { StepRules }

// About how many of a rule's letters fit in a quarter of a sheet, over all of the steps' columns.
const room_for_headings = 900

// If not, the headings have just the steps' names, and the rules follow the grid.
pub fn rules_fit_in_headings(rulebook: Rulebook) -> Bool {
  rulebook.steps.all(
    step => heading_size(step, rulebook) * rulebook.steps.size <= room_for_headings
  )
}

// A letter of the name takes the room of two. A rule also has its label, and may say how it rolls.
fn heading_size(step: Step, rulebook: Rulebook) -> Int {
  rules = [some(step.deadline), step.earliest].filter_map(rule => rule)
  2 * step.name.size
    + rules.sum(rule => wording.rule_text(rule, rulebook).size + 20)
    + wording.settings(step).sum(setting => setting.size)
}

// The grid is printed smaller where a name alone would run too far down its column. In pixels, a
// sheet is about 980 wide, and the case and the date take 340.
pub fn scale(steps: [Step]) -> F64 {
  longest_name = steps.map(step => Int(step.name.size)).max() else 0
  column = max(72, 24 + longest_name)
  min(0.8, 980.0 / F64(340 + steps.size * column))
}

pub view PrintedRules(steps: [Step]) {
  <dl class="printed-rules">
    for step in steps {
      <div><dt>{step.name}</dt><dd><StepRules step={step}/></dd></div>
    }
  </dl>
}
