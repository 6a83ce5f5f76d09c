// The dialog in which the clerk writes a step's rules.
import widgets/dialog
import widgets/toasts
import ../desk
import ../rules/changes { Change }
import ../rules/refusal { Refusal }
import ../rules/rulebook { Anchor, Rulebook, Step, StepId }
import ../text/dates
import ../text/wording { deadline_text, limit_text }
import ./drafts { StepDraft }
import ./removal { ask_and_remove }
import ./rule_fields { RuleFields }

type Job = add | change(Step)

var job: Job? = none

pub fn add_step() { @job = :add }

pub fn change_step(step: Step) { @job = :change(step) }

pub view StepEditor() {
  match @job {
    some(:add) => <StepDialog key={"new"} original={none}/>
    some(:change(step)) => <StepDialog key={step.id} original={step}/>
    none => {}
  }
}

view StepDialog(original: Step?) {
  // The fields don't follow another tab's edits, so neither do the steps that they refer to.
  var shown = desk.docket
  var draft = original.map(step => StepDraft.of(step)) else StepDraft {}
  var problem: Text? = none

  live id = original?.id else desk.docket.new_step_id()
  live anchors = anchors_among(@shown.rulebook.steps.filter(step => step.id != original?.id))
  live drafted: Step? = some(@draft.step(@id)) catch _ { none }

  fn change_for(step: Step) -> Change {
    if original is none { :add_step(step) } else { :save_step(step) }
  }

  fn save() {
    step = @draft.step_to_save(@id, desk.rulebook) catch found {
      @problem = found.message
      return
    }

    desk.apply_as_of(@shown, [change_for(step)]) catch refusal { return refuse(refusal) }
    @job = none
  }

  action remove(step: Step) {
    skip if running

    is_removed = await ask_and_remove(:step(step, @shown)) catch refusal { return refuse(refusal) }
    if not is_removed { return }
    @job = none
    toasts.show("Removed {step.name} and its completed dates. Undo brings them back.")
  }

  fn refuse(refusal: Refusal) { @problem = wording.refusal_text(refusal) }

  <dialog.AlertDialog class="step-dialog" aria-label="Rules for a step" on.close={@job = none}>
    <h2>
      if original is some(step) { "Rules for {step.name}" } else { "A new step" }
    </h2>
    <form on.submit={save()} on.input={@problem = none}>
      <StepFields rulebook={@shown.rulebook} anchors={@anchors} draft={edit @draft}/>
      if @drafted is some(step) { <Trial change={change_for(step)} step={step.id}/> }
      if @problem is some(message) { <p class="alert danger" role="alert">{message}</p> }
      <footer>
        if original is some(step) {
          <button type="button" class="ghost danger remove" on.click={remove(step)}>
            "Remove step"
          </button>
        }
        <button type="button" on.click={@job = none}>"Cancel"</button>
        <button class="primary">"Save step"</button>
      </footer>
    </form>
  </dialog.AlertDialog>
}

view StepFields(rulebook: Rulebook, anchors: [Anchor], edit draft: StepDraft) {
  <label>"Name of the step" <input autofocus autocomplete="off" value={edit @draft.name}/></label>
  <div class="rule-box">
    <b>"It's due"</b>
    <RuleFields
      label="Deadline"
      rulebook={rulebook}
      anchors={anchors}
      draft={edit @draft.deadline}
    />
    if @draft.deadline.rule() is some(rule) {
      <small class="muted order-roll">
        "An order on a closed day {wording.roll_text(rule.period.roll_for_orders())}."
      </small>
    }
  </div>
  <div class="rule-box">
    <label>
      <input type="checkbox" checked={edit @draft.has_earliest}/>
      <b>"It has an earliest allowed date"</b>
    </label>
    if @draft.has_earliest {
      <RuleFields
        label="Earliest date"
        rulebook={rulebook}
        anchors={anchors}
        draft={edit @draft.earliest}
      />
    } else if not @draft.repeats_on_move {
      <small class="muted">
        "Without one, this step never gets too old when a hearing is postponed."
      </small>
    }
  </div>
  <div class="rule-box">
    <label>
      <input type="checkbox" checked={edit @draft.is_on_request}/>
      <b>{wording.on_request_label}</b>
    </label>
    <label>
      <input type="checkbox" checked={edit @draft.repeats_on_move}/>
      <b>{wording.repeats_label}</b>
    </label>
  </div>
}

// Tries the rules on the clerk's open hearings before they're saved.
view Trial(change: Change, step: StepId) {
  docket = changes.preview(desk.docket, change, desk.today) else return
  hearings = docket.open_hearings()
  hearing = hearings.last() else return
  cell = docket.schedule(hearing).cell(step)
  conflicts = hearings.count(other => docket.schedule(other).cell(step).has_conflict())

  <p class="trial">
    "For {hearing.name} on {dates.short(hearing.day, desk.today)}, this is due "
    <b>{deadline_text(cell.deadline, desk.today)}</b>
    if cell.deadline.is_by_order() {
      " by order (the rule alone gives {limit_text(cell.deadline.by_rule, desk.today)})"
    }
    if cell.earliest is some(earliest) {
      " and allowed from " <b>{limit_text(earliest, desk.today)}</b>
    }
    "."
    if conflicts > 0 {
      <span class="danger">
        " It has no possible day in {conflicts.with_noun("hearing", "hearings")}."
      </span>
    }
  </p>
}

fn anchors_among(steps: [Step]) -> List<Anchor> {
  var anchors: List<Anchor> = [:hearing]
  for step in steps {
    anchors.extend([Anchor.deadline_of(step.id), :completion_of(step.id)])
  }

  anchors
}
