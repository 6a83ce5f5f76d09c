// The docket that's saved in this browser, and today's date. Other files can change the docket only
// through the functions here.
import locale
import storage
import extra/undo
import widgets/toasts
import ./example
import ./rules/changes { Change }
import ./rules/days { Day, EnteredDay }
import ./rules/docket { Docket }
import ./rules/losses { NamedCompletion }
import ./rules/refusal { Refusal }
import ./rules/writes { Write }
import ./text/dates
import ./text/wording
import ./unreadable

pub const grid_key = "docket"

pub var today = local_today()

var history = undo.History<Docket>.new(max_steps: 100)

// Undo would erase what another tab has just saved, so the history ends there.
live store = storage.slot(
  grid_key,
  example.docket(@today),
  area: :unsent,
  shows_notice: false,
  on.outside_change: @history.clear(),
)

pub live docket = @store.value
pub live rulebook = @docket.rulebook
pub live calendar = @docket.calendar
pub live is_unsaved = @store.has_failed
pub live can_undo = @history.can_undo()
pub live can_redo = @history.can_redo()

// Makes all of the changes as one step for Undo, or fails with a Refusal and makes none.
pub fn apply(wanted: [Change]) { apply_as_of(@docket, wanted) }

// The same, for a form that was filled in from `shown`, which another tab may since have changed.
pub fn apply_as_of(shown: Docket, wanted: [Change]) { save_as_step(:edits(shown, copy wanted)) }

// Says why a change would be refused, as far as this tab knows, without making it.
pub fn refusal_as_of(shown: Docket, change: Change) -> Refusal? {
  var trial = copy @docket
  _ = writes.carry_out(edit trial, :edits(shown, [change]), @today) catch refusal { return refusal }
  none
}

// Makes a change that has no form to show its refusal in.
pub fn apply_or_warn(change: Change) -> ignorable Bool {
  apply([change]) catch refusal {
    warn(refusal)
    return false
  }

  true
}

pub fn warn(refusal: Refusal) { toasts.show(wording.refusal_text(refusal), kind: :error) }

// Fails with a Refusal, and changes nothing, unless the grid has just `counted` completions.
pub fn clear(counted: Int) { save_as_step(:clear(counted)) }

// Fails with a Refusal, and changes nothing, unless `counted` is just what would be lost.
pub fn open_backup(backup: Docket, counted: [NamedCompletion]) {
  save_as_step(:open_backup(backup, copy counted))
}

pub fn discard_unreadable(text: Str) {
  shown = copy @store.found
  unreadable.erase(text)

  // If the text was in the grid's place, the grid that's showing has to take it.
  if shown is some(docket) and Storage.get(:unsent, grid_key) is none { @store.set(docket) }
}

pub fn undo_change() {
  var version = copy @docket
  if @history.undo(edit version) { _ = save(:restore(@docket, version)) }
}

pub fn redo_change() {
  var version = copy @docket
  if @history.redo(edit version) { _ = save(:restore(@docket, version)) }
}

fn save_as_step(write: Write) {
  before = save(write)
  if @docket != before { keep_for_undo(before) }
}

fn keep_for_undo(take version: Docket) { @history.record(version) }

// Returns what had been saved until now. A tab that was frozen may not have heard of that yet.
fn save(write: Write) -> Docket {
  claim if succeeds {
    any writes.carry_out(_, asked, _) returned was { asked == write and was == result }
  }

  day = @today
  shown = copy @docket
  before = @store.change(saved => writes.carry_out(edit saved, write, day))
  if before != shown { @history.clear() }
  unreadable.look_again()
  before
}

pub fn read_date(text: Str) -> EnteredDay? {
  dates.parse(
    text,
    @today,
    is_month_first: locale.is_month_first(),
    is_year_first: locale.is_year_first(text),
  )
}

// A tab that's frozen, or in the browser's back/forward cache, misses the other tabs' saves.
task catch_up {
  loop {
    await Window.wait_for(["visibilitychange", "pageshow"])
    @store.read_again()
    unreadable.look_again()
  }
}

// The page may be left open overnight.
task follow_the_date {
  loop {
    await sleep(1m)
    @today = local_today()
  }
}

fn local_today() -> Day {
  (locale.local_date(Clock.now()) else panic("the browser has no time zone")).day_number()
}
