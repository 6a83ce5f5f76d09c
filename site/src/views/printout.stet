// What the grid gains on paper. Its styles for paper are all in printout.css.
//
// A browser repeats the headings on each printed sheet only if they take under a quarter of it.
// The estimates here keep them within that, and test/printing.mjs tries them on real sheets.
import ../desk
import ../rules/rulebook { Rulebook, Step }
import ../text/wording
import ./step_cell { StepRules }

// About how many of a rule's letters fit in a quarter of a sheet, over all of the steps' columns.
const room_for_headings = 900

// These widths are in pixels. A sheet is Letter paper on its side, less its margins.
const sheet_width = 980.0
const case_and_date_width = 340

// A step's column is at least wide enough for a deadline, on two lines.
const narrowest_column = 72

// A long name gets a pixel for each letter, so it takes about as many lines however long it is.
// This much more is for the column's padding, and for the room that's lost at the end of each line.
const name_margin = 24

// Paper is never printed larger than this, at which 12 of the narrowest columns fit.
const largest_scale = 0.8

// `children` is the grid's table. It was offered `offered` hearings, and `search` has left `listed`
// of those. Paper has no controls to show that any are missing, so it says so in words.
pub view Printout(offered: Size, listed: Size, search: Str, children: view()) {
  live finished = desk.docket.hearings.size - offered
  live unmatched = offered - listed
  live has_rules_apart = not rules_fit_in_headings(desk.rulebook)

  <div
    class="printout"
    class.rules-apart={@has_rules_apart}
    style.--print-scale="{scale(desk.rulebook.steps)}"
  >
    if @finished > 0 {
      <p class="left-out">
        "This leaves out {@finished.with_noun("finished hearing", "finished hearings")}."
      </p>
    }
    if @unmatched > 0 {
      <p class="left-out">
        "A search for “{search}” has left out {@unmatched.with_noun("hearing", "hearings")}."
      </p>
    }
    children()
    if @has_rules_apart { <PrintedRules steps={desk.rulebook.steps}/> }
  </div>
}

// If not, the headings have just the steps' names, and the rules follow the grid.
fn rules_fit_in_headings(rulebook: Rulebook) -> Bool {
  rulebook.steps.all(
    step => heading_size(step, rulebook) * rulebook.steps.size <= room_for_headings
  )
}

// A letter of the name takes the room of two. A rule also has its label, and may say how it rolls.
fn heading_size(step: Step, rulebook: Rulebook) -> Int {
  rules = [some(step.deadline), step.earliest].filter_map(rule => rule)
  2 * step.name.size
    + rules.sum(rule => wording.rule_text(rule, rulebook).size + 20)
    + wording.settings(step).sum(setting => setting.size)
}

// The grid is printed as large as it can be, with every column as wide as the longest name needs.
fn scale(steps: [Step]) -> F64 {
  longest_name = steps.map(step => Int(step.name.size)).max() else 0
  column = max(narrowest_column, name_margin + longest_name)
  min(largest_scale, sheet_width / F64(case_and_date_width + steps.size * column))
}

view PrintedRules(steps: [Step]) {
  <dl class="printed-rules">
    for step in steps {
      <div><dt>{step.name}</dt><dd><StepRules step={step}/></dd></div>
    }
  </dl>
}
