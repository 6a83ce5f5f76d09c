// The form under the grid that adds rows to it.
import icons { Icon }
import widgets/toasts
import ../desk
import ../text/dates
import ../text/pasted
import ../text/wording

// These outlast the form, which goes when another section or layout is shown.
var name = ""
var date = ""

pub view NewHearing(on.add) {
  var problem: Text? = none

  fn submit() {
    if @name.is_blank() {
      @problem = "Give the case a name or a number."
    } else if desk.read_date(@date) is some(day) {
      desk.apply([:add_hearing(@name.trim(), day)])
      toasts.show("Added {@name.trim()} on {dates.full(day)}.")
      start_over()
    } else {
      @problem = wording.not_a_date(@date)
    }
  }

  fn paste_rows(event: TextEvent) {
    if not event.text.trim().has('\t') { return }
    event.prevent_default()
    hearings = pasted.hearings(event.text, text => desk.read_date(text)) catch row {
      @problem = "Nothing was added, since row {row.number} isn't a case and then a date."
      return
    }

    desk.apply(hearings)
    toasts.show("Added {hearings.size.with_noun("hearing", "hearings")}.")
    start_over()
  }

  fn start_over() {
    (@name, @date, @problem) = ("", "", none)
    Window.focus("new-case")
    on.add()
  }

  <form
    class="new-hearing"
    on.submit={submit()}
    on.input={@problem = none}
    on.paste={paste_rows(event)}
  >
    <input
      id="new-case"
      aria-label="New case"
      placeholder="Case name or number"
      autocomplete="off"
      value={edit @name}
    />
    <input
      class="date"
      aria-label="New hearing date"
      placeholder="Date, as in Mar 15"
      autocomplete="off"
      value={edit @date}
    />
    <button><Icon name={icons.plus}/>"Add hearing"</button>
    if @problem is some(message) {
      <small class="danger" role="alert">{message}</small>
    } else if desk.read_date(@date) is some(day) {
      <small>"{dates.weekday_name(day)}, {dates.full(day)}"</small>
    } else {
      <small class="muted wide-only">"Or paste cases and dates here from a spreadsheet."</small>
    }
  </form>
}
