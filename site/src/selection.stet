// What the clerk has opened to look at more closely.
import page
import ./desk
import ./keyboard { Opener }
import ./rules/days { EnteredDay }
import ./rules/docket { Hearing, HearingId }
import ./rules/rulebook { StepId }

pub type Subject =
  | cell(HearingId, StepId)
  | move(hearing: HearingId, from: EnteredDay, to: EnteredDay)

var chosen: Subject? = none
var opener = Opener.deadline

// What was chosen may since have been removed, finished or undone.
pub live subject: Subject? = if @chosen is some(chosen) and still_exists(chosen) {
  chosen
} else {
  none
}

// Otherwise it would open again when a new hearing or step was given the same id.
task forget_what_has_gone {
  run while @chosen is not none and @subject is none

  if page.exists(".details :focus") { close() } else { close_in_place() }
}

pub fn open_cell(hearing: HearingId, step: StepId, from: Opener, click: PointerEvent) {
  claim never uses Storage.set

  @chosen = :cell(hearing, step)
  @opener = from
  keyboard.enter_details(from, click)
}

pub fn close() {
  claim never uses Storage.set

  match @chosen {
    some(:cell(hearing, step)) => keyboard.return_to(@opener, hearing, step)
    some(:move(hearing, _, _)) => keyboard.return_from_report(hearing)
    none => {}
  }

  close_in_place()
}

// Leaves the keyboard where it is.
pub fn close_in_place() { @chosen = none }

// Moves a hearing, and opens the report of what that did.
pub fn move_and_report(hearing: Hearing, to: EnteredDay) {
  report = Subject.move(hearing.id, hearing.day, to)
  if to != hearing.day and desk.apply_or_warn(:move_hearing(hearing.id, to)) { @chosen = report }
}

fn still_exists(wanted: Subject) -> Bool {
  match wanted {
    :cell(hearing, step) =>
      desk.docket.open_hearing(hearing) is not none and desk.rulebook.step(step) is not none
    :move(hearing, _, to) => desk.docket.open_hearing(hearing)?.day == to
  }
}
