// What the clerk has opened to look at more closely: a cell's details, a move's report, or both.
import page
import ./desk
import ./keyboard { Opener }
import ./rules/days { EnteredDay }
import ./rules/docket { Hearing, HearingId }
import ./rules/rulebook { StepId }

pub data Move { hearing: HearingId, from: EnteredDay, to: EnteredDay }
pub type Subject = cell(HearingId, StepId) | report

var chosen: Subject? = none
var opener = Opener.deadline
var last_move: Move? = none
var has_moved_since_press = false

// The last move, unless it has been undone or its hearing has been moved again, finished or
// removed.
live standing_move: Move? = if @last_move is some(move)
    and desk.docket.open_hearing(move.hearing)?.day == move.to {
  move
} else {
  none
}

// What was chosen, unless it has gone since.
pub live subject: Subject? = match @chosen {
  some(:cell(hearing, step)) if is_in_grid(hearing, step) => @chosen
  some(:report) if @standing_move is not none => @chosen
  else => none
}

// The move whose report is showing. A report opens by itself, and gives way to the next details
// that she opens. But a press on a deadline saves a date that she was retyping, and its click then
// opens that cell before she has seen the report. So those two show together, until her next press.
pub live reported: Move? = match @subject {
  some(:report) => @standing_move
  some(:cell(_, _)) if @has_moved_since_press => @standing_move
  else => none
}

// Otherwise it would come back after an Undo, or when a new hearing or step was given the same id.
task forget_what_has_gone {
  run while @chosen != @subject or @last_move != @standing_move

  if @chosen != @subject {
    if page.exists(".details :focus") { close() } else { close_in_place() }
  }

  @last_move = @standing_move
}

pub fn begin_press() { @has_moved_since_press = false }

pub fn open_cell(hearing: HearingId, step: StepId, from: Opener, click: PointerEvent) {
  claim never uses Storage.set

  // Only a pointer on a deadline has begun its press already.
  if keyboard.is_by_key(click) or from is :to_do_item { begin_press() }
  @chosen = :cell(hearing, step)
  @opener = from
  keyboard.enter_details(from, click)
}

pub fn close() {
  claim never uses Storage.set

  match (@chosen, @last_move) {
    (some(:cell(hearing, step)), _) => keyboard.return_to(@opener, hearing, step)
    (some(:report), some(move)) => keyboard.return_from_report(move.hearing)
    else => {}
  }

  close_in_place()
}

// Leaves the keyboard where it is.
pub fn close_in_place() { @chosen = none }

// Moves a hearing, and opens the report of what that did.
pub fn move_and_report(hearing: Hearing, to: EnteredDay) {
  move = Move { hearing: hearing.id, from: hearing.day, to }
  if to != hearing.day and desk.apply_or_warn(:move_hearing(hearing.id, to)) {
    @chosen = :report
    @last_move = move
    @has_moved_since_press = true
  }
}

fn is_in_grid(hearing: HearingId, step: StepId) -> Bool {
  desk.docket.open_hearing(hearing) is not none and desk.rulebook.step(step) is not none
}
