// The steps as a list, which the clerk can put in another order.
import icons { Icon }
import extra/sortable { Sortable }
import ../desk
import ../text/wording
import ./step_editor

pub view ColumnOrder() {
  <div class="stack">
    <p class="muted">"Drag the steps to arrange the columns. Their order changes no date."</p>
    if desk.rulebook.steps.is_empty() { <p class="empty">"No steps yet."</p> }
    <Sortable
      items={desk.rulebook.steps}
      id={step => step.id}
      name={step => step.name}
      label="Order of the columns"
      on.move={desk.apply_or_warn(:place_step(value.id, value.to.index))}
    >
      view row(step) {
        <div class="step">
          <div>
            <b>{step.name}</b>
            <div class="muted">
              <small>"Due {wording.rule_text(step.deadline, desk.rulebook)}"</small>
            </div>
            for setting in wording.settings(step) {
              <div class="muted setting"><small>{setting}</small></div>
            }
          </div>
          <button
            class="ghost icon end"
            aria-label="Change the rules for {step.name}"
            on.click={step_editor.change_step(step)}
          >
            <Icon name={icons.pencil}/>
          </button>
        </div>
      }
    </Sortable>
  </div>
}
