// Moves the focus around the grid with the keys, as a spreadsheet does.
import browser
import extra/data_table/cells { Cell, Move }

// The id of a cell's field or button. It names the row by its hearing, so it survives a sort.
pub fn control_id(row_id: Str, column: Int) -> HtmlName { "cell-{row_id}-{column}" }

// Returns the cell that a key goes to from `here`, in a grid whose last cell is `last`.
pub fn destination(event: KeyEvent, here: Cell, last: Cell) -> Cell? {
  if event.ctrl or event.meta or event.alt or event.shift { return none }
  here.after(try move_for(event.key, event.in_text_field), last, 1)
}

table move_for(key: Str, is_typing: Bool) -> Move? {
  "ArrowUp"    | _     => :up
  "ArrowDown"  | _     => :down
  "Enter"      | true  => :down
  "ArrowLeft"  | false => :back
  "ArrowRight" | false => :forward
  _            | _     => none
}

// Lets the clerk type over what's in a field as soon as she reaches it.
pub fn select_text(handle: EventHandle) {
  if browser.event_of(handle)?.target?.as<HTMLInputElement>() is some(field) { field.select() }
}
