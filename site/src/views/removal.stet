// Clears the grid or removes a step, once the clerk knows how many completions would go with it.
import widgets/dialog
import ../desk
import ../rules/docket { Docket }
import ../rules/rulebook { Step }
import ../text/wording

// `shown` is the grid that the step's dialog was filled in from.
pub type Removal = grid | step(step: Step, shown: Docket)

// Asks again whenever another tab has changed the number meanwhile. Returns false if she cancels,
// and fails with any other Refusal.
pub fn ask_and_remove(removal: Removal) -> Bool {
  var is_recount = false
  loop {
    counted = removal.completions()
    if not await removal.ask(counted, wording.loss_text(counted, is_recount)) { return false }
    removal.carry_out(counted) catch :miscounted {
      is_recount = true
      continue
    }

    return true
  }
}

fn Removal.completions(self) -> Size {
  match self {
    :grid => desk.docket.completions.size
    :step(step, _) => desk.docket.times_done(step.id)
  }
}

fn Removal.ask(self, counted: Int, loss: Str) -> Bool {
  match self {
    :grid => await dialog.confirm(
      "Start with an empty grid?",
      detail: "This removes every hearing, step and closure. {loss}",
      accept: "Clear it all",
      is_destructive: true,
    )
    :step(step, shown) => {
      // She isn't asked about a removal that would only be refused, or that takes no completion.
      if desk.refusal_as_of(shown, :remove_step(step.id, counted)) is some(refusal) { fail refusal }
      if counted == 0 { return true }
      await dialog.confirm(
        "Remove {step.name}?",
        detail: loss,
        accept: "Remove it",
        is_destructive: true,
      )
    }
  }
}

fn Removal.carry_out(self, counted: Int) {
  match self {
    :grid => desk.clear(counted)
    :step(step, shown) => desk.apply_as_of(shown, [:remove_step(step.id, counted)])
  }
}
