// Takes the keyboard into a cell's details, and back to whatever opened them. It also keeps it
// from being lost when a move's report closes, or a hearing is finished or reopened.
import ./rules/docket { HearingId }
import ./rules/rulebook { StepId }

pub type Opener = deadline | to_do_item

// What a cell is called in the grid and on the to-do list.
pub fn cell_key(hearing: HearingId, step: StepId) -> HtmlName { "{Int(hearing)}-{Int(step)}" }

// Enter and Space press a button with no click.
pub fn is_by_key(click: PointerEvent) -> Bool { click.click_count == 0 }

pub fn enter_details(opener: Opener, click: PointerEvent) {
  if is_by_key(click) {
    Window.focus("done-on")
  } else if opener is :to_do_item {
    // The details take the list's place, so the keyboard can't stay there.
    Window.focus("close-details")
  }
}

// The opener may have gone, so the keyboard goes to the last of these that's drawn. A long list
// draws only the rows in view, so the row is revealed first.
pub fn return_to(opener: Opener, hearing: HearingId, step: StepId) {
  key = cell_key(hearing, step)
  focus_if_drawn("#grid")
  match opener {
    :deadline => {
      Window.reveal_row("grid", "{Int(hearing)}")
      focus_if_drawn("[data-cell='{key}']")
    }
    :to_do_item => {
      focus_if_drawn("#to-do")
      Window.reveal_row("to-do", key)
      focus_if_drawn("#item-{key}")
    }
  }
}

// The id of the button that opens a hearing's planner.
pub fn move_id(hearing: HearingId) -> HtmlName { "move-{Int(hearing)}" }

// A move's report has closed. If the keyboard is in the grid by then, it keeps its place.
pub fn return_from_report(hearing: HearingId) {
  focus_if_drawn("#grid:not(:focus-within) #{move_id(hearing)}")
  focus_if_drawn("#grid:not(:focus-within)")
}

// The id of the button that finishes a hearing, or reopens it.
pub fn outcome_id(hearing: HearingId) -> HtmlName { "outcome-{Int(hearing)}" }

// One of those buttons has just taken the other's place, unless the whole row has left the grid.
pub fn follow_outcome(hearing: HearingId) {
  focus_if_drawn("#grid")
  focus_if_drawn("#{outcome_id(hearing)}")
}

fn focus_if_drawn(selector: Str) { Window.focus_match(selector, 0) }
