// What the clerk has opened to look at more closely.
import ./desk
import ./rules/docket { HearingId }
import ./rules/rulebook { StepId }

pub type Subject = cell(HearingId, StepId)

var chosen: Subject? = none

// What was chosen may since have been removed or undone.
pub live subject: Subject? = if @chosen is some(chosen) and still_exists(chosen) {
  chosen
} else {
  none
}

pub fn open(wanted: Subject) { @chosen = wanted }

pub fn close() { @chosen = none }

fn still_exists(wanted: Subject) -> Bool {
  match wanted {
    :cell(hearing, step) =>
      desk.docket.hearing(hearing) is not none and desk.rulebook.step(step) is not none
  }
}
