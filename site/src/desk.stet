// The docket that's saved in this browser, and today's date. Other files can change the docket only
// through the functions here.
import locale
import storage
import extra/undo
import widgets/toasts
import ./example
import ./rules/changes { Change }
import ./rules/days { Day, EnteredDay }
import ./rules/docket { Docket }
import ./text/dates
import ./text/wording

pub var today = local_today()

var history = undo.History<Docket>.new(max_steps: 100)

// Undo would erase what another tab has just saved, so the history ends there.
live store =
  storage.slot("docket", example.docket(@today), area: :unsent, on.outside_change: @history.clear())

pub live docket = @store.value
pub live rulebook = @docket.rulebook
pub live calendar = @docket.calendar
pub live is_unreadable = @store.is_unreadable
pub live can_undo = @history.can_undo()
pub live can_redo = @history.can_redo()

// Makes all of the changes as one step for Undo, or fails with a Refusal and makes none.
pub fn apply(wanted: [Change]) {
  day = @today
  before = copy @store.value
  @store.change(saved => for change in wanted { changes.apply(edit saved, change, day) })
  if @store.value != before { @history.record(before) }
}

// Makes a change that has no form to show its refusal in.
pub fn apply_or_warn(change: Change) -> ignorable Bool {
  apply([change]) catch refusal {
    toasts.show(wording.refusal_text(refusal), kind: :error)
    return false
  }

  true
}

pub fn replace_docket(replacement: Docket) {
  @history.record(@docket)
  @store.set(replacement)
}

pub fn undo_change() {
  var restored = copy @docket
  if @history.undo(edit restored) { @store.set(restored) }
}

pub fn redo_change() {
  var restored = copy @docket
  if @history.redo(edit restored) { @store.set(restored) }
}

pub fn read_date(text: Str) -> EnteredDay? { dates.parse(text, @today, locale.is_month_first()) }

// The page may be left open overnight.
task follow_the_date {
  loop {
    await sleep(1m)
    @today = local_today()
  }
}

fn local_today() -> Day {
  (locale.local_date(Clock.now()) else panic("the browser has no time zone")).day_number()
}
