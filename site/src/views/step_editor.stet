// The dialog in which the clerk writes a step's rules.
import widgets/dialog
import widgets/toasts
import ../desk
import ../rules/changes { Change }
import ../rules/rulebook { Anchor, Step, StepId }
import ../text/dates
import ../text/wording { deadline_text, limit_text }
import ./rule_fields { RuleDraft, RuleFields }

type Job = add | change(Step)
type Unfinished { message: Text }

var job: Job? = none

pub fn add_step() { @job = :add }

pub fn change_step(step: Step) { @job = :change(step) }

pub view StepEditor() {
  match @job {
    some(:add) => <StepDialog key={"new"} original={none}/>
    some(:change(step)) => <StepDialog key={step.id} original={step}/>
    none => {}
  }
}

view StepDialog(original: Step?) {
  // The fields don't follow another tab's edits, so neither do the steps that they refer to.
  var shown = desk.docket
  var name: Text = original?.name else ""
  var deadline = original.map(step => RuleDraft.of(step.deadline)) else RuleDraft {}
  var has_earliest = original?.earliest is not none
  var earliest = (original?.earliest).map(rule => RuleDraft.of(rule))
    else RuleDraft { roll: :forward }
  var is_on_request = original?.is_on_request else false
  var repeats_on_move = original?.repeats_on_move else false
  var problem: Text? = none

  live id = original?.id else desk.docket.new_step_id()
  live anchors = anchors_among(@shown.rulebook.steps.filter(step => step.id != original?.id))
  live drafted: Step? = some(finished_step()) catch _ { none }

  fn finished_step() -> Step {
    due = @deadline.rule()
      else fail Unfinished { message: "Say how many days to count to the deadline." }
    if @has_earliest and @earliest.rule() is none {
      fail Unfinished { message: "Say how many days to count to the earliest date." }
    }

    Step {
      id: @id,
      name: @name.trim(),
      deadline: due,
      earliest: if @has_earliest { @earliest.rule() } else { none },
      repeats_on_move: @repeats_on_move,
      is_on_request: @is_on_request,
    }
  }

  fn change_for(step: Step) -> Change {
    if original is none { :add_step(step) } else { :save_step(step) }
  }

  fn save() {
    @problem = name_problem(@id, @name)
    if @problem is not none { return }
    step = finished_step() catch unfinished {
      @problem = unfinished.message
      return
    }

    close_after(change_for(step)) catch refusal { @problem = wording.refusal_text(refusal) }
  }

  action remove(step: Step) {
    skip if running

    var is_recount = false
    loop {
      counted = desk.docket.times_done(step.id)
      removal = Change.remove_step(step.id, counted)

      // She isn't asked about a removal that would only be refused.
      if desk.refusal_as_of(@shown, removal) is some(refusal) {
        @problem = wording.refusal_text(refusal)
        return
      }

      if counted > 0 {
        is_agreed = await dialog.confirm(
          "Remove {step.name}?",
          detail: wording.loss_text(counted, is_recount),
          accept: "Remove it",
          is_destructive: true,
        )
        if not is_agreed { return }
      }

      close_after(removal) catch refusal {
        is_recount = refusal is :miscounted
        if is_recount { continue }
        @problem = wording.refusal_text(refusal)
        return
      }

      return toasts.show("Removed {step.name} and its completed dates. Undo brings them back.")
    }
  }

  fn close_after(change: Change) {
    desk.apply_as_of(@shown, [change])
    @job = none
  }

  <dialog.AlertDialog class="step-dialog" aria-label="Rules for a step" on.close={@job = none}>
    <h2>
      if original is some(step) { "Rules for {step.name}" } else { "A new step" }
    </h2>
    <form on.submit={save()} on.input={@problem = none}>
      <label>"Name of the step" <input autofocus autocomplete="off" value={edit @name}/></label>
      <div class="rule-box">
        <b>"It's due"</b>
        <RuleFields
          label="Deadline"
          rulebook={@shown.rulebook}
          anchors={@anchors}
          draft={edit @deadline}
        />
        if @deadline.rule() is some(rule) {
          <small class="muted order-roll">
            "An order on a closed day {wording.roll_text(rule.period.roll_for_orders())}."
          </small>
        }
      </div>
      <div class="rule-box">
        <label>
          <input type="checkbox" checked={edit @has_earliest}/>
          <b>"It has an earliest allowed date"</b>
        </label>
        if @has_earliest {
          <RuleFields
            label="Earliest date"
            rulebook={@shown.rulebook}
            anchors={@anchors}
            draft={edit @earliest}
          />
        } else if not @repeats_on_move {
          <small class="muted">
            "Without one, this step never gets too old when a hearing is postponed."
          </small>
        }
      </div>
      <div class="rule-box">
        <label>
          <input type="checkbox" checked={edit @is_on_request}/>
          <b>{wording.on_request_label}</b>
        </label>
        <label>
          <input type="checkbox" checked={edit @repeats_on_move}/>
          <b>{wording.repeats_label}</b>
        </label>
      </div>
      if @drafted is some(step) { <Trial change={change_for(step)} step={step.id}/> }
      if @problem is some(message) { <p class="alert danger" role="alert">{message}</p> }
      <footer>
        if original is some(step) {
          <button type="button" class="ghost danger remove" on.click={remove(step)}>
            "Remove step"
          </button>
        }
        <button type="button" on.click={@job = none}>"Cancel"</button>
        <button class="primary">"Save step"</button>
      </footer>
    </form>
  </dialog.AlertDialog>
}

// Tries the rules on the clerk's open hearings before they're saved.
view Trial(change: Change, step: StepId) {
  docket = changes.preview(desk.docket, change, desk.today) else return
  hearings = docket.open_hearings()
  hearing = hearings.last() else return
  cell = docket.schedule(hearing).cell(step)
  conflicts = hearings.count(other => docket.schedule(other).cell(step).has_conflict())

  <p class="trial">
    "For {hearing.name} on {dates.short(hearing.day, desk.today)}, this is due "
    <b>{deadline_text(cell.deadline, desk.today)}</b>
    if cell.deadline.is_by_order() {
      " by order (the rule alone gives {limit_text(cell.deadline.by_rule, desk.today)})"
    }
    if cell.earliest is some(earliest) {
      " and allowed from " <b>{limit_text(earliest, desk.today)}</b>
    }
    "."
    if conflicts > 0 {
      <span class="danger">
        " It has no possible day in {conflicts.with_noun("hearing", "hearings")}."
      </span>
    }
  </p>
}

fn anchors_among(steps: [Step]) -> List<Anchor> {
  var anchors: List<Anchor> = [:hearing]
  for step in steps {
    anchors.extend([Anchor.deadline_of(step.id), :completion_of(step.id)])
  }

  anchors
}

fn name_problem(id: StepId, name: Str) -> Text? {
  if name.is_blank() { return "Give the step a name." }
  other = try desk.rulebook.namesake(id, name)
  wording.refusal_text(:name_taken(other.name))
}
