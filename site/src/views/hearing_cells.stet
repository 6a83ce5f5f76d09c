// The first two cells of a row, where the clerk types a hearing's case and its date.
import icons { Icon }
import widgets/menus
import widgets/toasts
import ../desk
import ../keyboard
import ../rules/docket { Hearing, Outcome }
import ../selection
import ../text/dates
import ../text/wording
import ./grid_keys
import ./move_planner { plan_move }

pub view CaseCell(id: HtmlName, hearing: Hearing) {
  fn rename(name: Str) {
    if name.is_blank() {
      return toasts.show("A case needs a name or a number.", kind: :error)
    }

    desk.apply_or_warn(:rename_hearing(hearing.id, name.trim()))
  }

  fn remove() {
    if desk.apply_or_warn(:remove_hearing(hearing.id)) {
      toasts.show("Removed {hearing.name}. Undo brings it back.")
    }
  }

  fn finish(outcome: Outcome) {
    if desk.apply_or_warn(:finish_hearing(hearing.id, outcome)) {
      toasts.show("{outcome.label}: {hearing.name}. Undo reopens it.")
      keyboard.follow_outcome(hearing.id)
    }
  }

  fn reopen() {
    if desk.apply_or_warn(:reopen_hearing(hearing.id)) { keyboard.follow_outcome(hearing.id) }
  }

  <div class="hearing-cell case">
    <input
      id={id}
      autocomplete="off"
      aria-label="Name of {hearing.name}"
      title={hearing.name}
      value={hearing.name}
      on.change={rename(value)}
      on.keydown.escape={stay_if_typing(value, hearing.name)}
    />
    // On paper, printout.css shows this in the field's place.
    <span class="printed">{hearing.name}</span>
    <div class="actions">
      if hearing.is_open() {
        <button
          class="ghost icon small remove"
          aria-label="Remove {hearing.name}"
          on.click={remove()}
        >
          <Icon name={icons.trash_2}/>
        </button>
        <menus.Menu
          id={keyboard.outcome_id(hearing.id)}
          class="ghost small finish"
          aria-label="Finish {hearing.name}"
        >
          view label() { "Finish…" }
          for outcome in Outcome.all {
            <menus.MenuItem on.click={finish(outcome)}>{outcome.label}</menus.MenuItem>
          }
        </menus.Menu>
      } else {
        <button
          id={keyboard.outcome_id(hearing.id)}
          class="ghost small finish"
          aria-label="Reopen {hearing.name}"
          on.click={reopen()}
        >
          "Reopen"
        </button>
      }
    </div>
  </div>
}

pub view DateCell(id: HtmlName, hearing: Hearing) {
  fn retype(text: Str) {
    day = desk.read_date(text) else return toasts.show(wording.not_a_date(text), kind: :error)
    selection.move_and_report(hearing, day)
  }

  <div class="hearing-cell">
    <input
      id={id}
      autocomplete="off"
      aria-label="Date of {hearing.name}"
      value={dates.full(hearing.day)}
      readonly={not hearing.is_open()}
      on.focus={grid_keys.select_text(event.handle)}
      on.change={retype(value)}
      on.keydown.escape={stay_if_typing(value, dates.full(hearing.day))}
    />
    <span class="printed">{dates.full(hearing.day)}</span>
    <div class="under">
      <small>{dates.weekday_name(hearing.day)}</small>
      if hearing.outcome is some(outcome) {
        <span class="badge outcome">{outcome.label}</span>
      } else {
        <button
          id={keyboard.move_id(hearing.id)}
          class="ghost small move"
          aria-label="Move {hearing.name}"
          on.click={plan_move(hearing.id)}
        >
          "Move…"
        </button>
        if not desk.calendar.is_open(hearing.day) {
          <span class="badge warning">"Court is closed"</span>
        }
      }
    </div>
  </div>
}

// Escape would take the keyboard back to a deadline, and leaving a field saves what's half typed.
fn stay_if_typing(typed: Str, saved: Str) {
  if typed != saved { selection.close_in_place() }
}
