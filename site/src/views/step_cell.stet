// A step's column: its rules at the top, and a cell for each hearing.
import icons { Icon }
import ../desk
import ../keyboard
import ../rules/cell { Cell }
import ../rules/days { Day }
import ../rules/docket { Hearing }
import ../rules/rulebook { Rule, Step }
import ../selection
import ../text/dates
import ../text/wording { deadline_text, limit_text }
import ./step_editor

pub view StepHeading(step: Step) {
  <th scope="col" class="step">
    <button
      class="plain step-heading"
      data-tip="Change these rules"
      on.click={step_editor.change_step(step)}
    >
      <strong>{step.name} <Icon name={icons.pencil}/></strong>
      <StepRules step={step}/>
    </button>
  </th>
}

pub view StepRules(step: Step) {
  <RuleLine label="Due" rule={step.deadline}/>
  if step.earliest is some(rule) { <RuleLine label="From" rule={rule}/> }
  for setting in wording.settings(step) { <span class="rule setting">{setting}</span> }
}

view RuleLine(label: Str, rule: Rule) {
  <span class="rule">
    <b>{label}</b>
    " {wording.rule_text(rule, desk.rulebook)}"
    if rule.period.may_roll() { ", {wording.roll_text(rule.period.roll)}" }
  </span>
}

pub view StepCell(id: HtmlName, hearing: Hearing, step: Step, cell: Cell) {
  live subject = selection.Subject.cell(hearing.id, step.id)

  <button
    id={id}
    class="plain step-cell"
    class.settled={not cell.is_outstanding()}
    class.stale={cell.needs_repeating()}
    class.conflict={cell.is_needed and cell.has_conflict()}
    class.unneeded={not cell.is_needed}
    data-cell={keyboard.cell_key(hearing.id, step.id)}
    aria-current={selection.subject == @subject}
    on.pointerdown={selection.begin_press()}
    on.click={selection.open_cell(hearing.id, step.id, :deadline, event)}
  >
    <span class="deadline">{deadline_text(cell.deadline, desk.today)}</span>
    if cell.deadline.is_by_order() { <small class="by-order">{wording.order_label}</small> }
    if cell.earliest is some(earliest) { <small>"from {limit_text(earliest, desk.today)}"</small> }
    <Flags cell={cell}/>
  </button>
}

// A finished hearing's cell. It's given no deadline, so no change of rule can make it look late.
pub view RecordCell(id: HtmlName, hearing: Hearing, step: Step, days: [Day]) {
  <div
    id={id}
    class="step-cell record"
    tabindex="0"
    data-cell={keyboard.cell_key(hearing.id, step.id)}
  >
    for day in days { <div>"Done {dates.short(day, desk.today)}"</div> }
  </div>
}

pub view Flags(cell: Cell) {
  <span class="flags">
    for flag in wording.flags(cell, desk.today) {
      <span class="badge {flag.tone.name}" class.done-late={flag.is_done_late}>{flag.label}</span>
    }
  </span>
}
