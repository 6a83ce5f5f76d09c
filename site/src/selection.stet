// What the clerk has opened to look at more closely.
import page
import ./desk
import ./keyboard { Opener }
import ./rules/days { EnteredDay }
import ./rules/docket { Hearing, HearingId }
import ./rules/rulebook { StepId }

pub data Move { hearing: HearingId, from: EnteredDay, to: EnteredDay }
pub type Subject = cell(HearingId, StepId) | move(Move)

var chosen: Subject? = none
var opener = Opener.deadline

// A press on a deadline saves a date that was being retyped, and its click then opens that cell.
// She hasn't seen the move's report by then, so it's shown with the cell's details.
pub var move_since_press: Move? = none

// What was chosen may since have been removed, finished or undone.
pub live subject: Subject? = if @chosen is some(chosen) and still_exists(chosen) {
  chosen
} else {
  none
}

// Otherwise it would open again when a new hearing or step was given the same id.
task forget_what_has_gone {
  run while @chosen is not none and @subject is none

  if page.exists(".details :focus") { close() } else { close_in_place() }
}

task forget_a_move_that_has_gone {
  run while @move_since_press is some(move) and not still_exists(:move(move))

  @move_since_press = none
}

pub fn begin_press() { @move_since_press = none }

pub fn open_cell(hearing: HearingId, step: StepId, from: Opener, click: PointerEvent) {
  claim never uses Storage.set

  // A key or a to-do item begins no press on a deadline.
  if click.click_count == 0 or from is :to_do_item { @move_since_press = none }
  @chosen = :cell(hearing, step)
  @opener = from
  keyboard.enter_details(from, click)
}

pub fn close() {
  claim never uses Storage.set

  match @chosen {
    some(:cell(hearing, step)) => keyboard.return_to(@opener, hearing, step)
    some(:move(move)) => keyboard.return_from_report(move.hearing)
    none => {}
  }

  close_in_place()
}

// Leaves the keyboard where it is.
pub fn close_in_place() { @chosen = none }

// Moves a hearing, and opens the report of what that did.
pub fn move_and_report(hearing: Hearing, to: EnteredDay) {
  move = Move { hearing: hearing.id, from: hearing.day, to }
  if to != hearing.day and desk.apply_or_warn(:move_hearing(hearing.id, to)) {
    @chosen = :move(move)
    @move_since_press = move
  }
}

fn still_exists(wanted: Subject) -> Bool {
  match wanted {
    :cell(hearing, step) =>
      desk.docket.open_hearing(hearing) is not none and desk.rulebook.step(step) is not none
    :move(move) => desk.docket.open_hearing(move.hearing)?.day == move.to
  }
}
