// The clerk's list of days when the court is closed.
import icons { Icon }
import time
import widgets/toasts
import ../desk
import ../rules/calendar { Closure, max_closure_days }
import ../rules/changes { Change }
import ../rules/days { EnteredDay, entered_day }
import ../rules/moves
import ../text/dates
import ./problem { Problem }

pub view Closures() {
  // A backup may list a closure twice, and each row needs a key of its own.
  live closures = Set.of(desk.calendar.closures).into_list().sorted_by(closure => closure.first)

  <div class="stack">
    <p class="muted">
      "The court is closed on weekends and on the days that you list here. No holiday is built in."
    </p>
    if @closures.is_empty() { <p class="empty">"No closures yet."</p> }
    <ul class="list closures" tabindex="-1">
      for closure in @closures key closure {
        <li>
          <div><b>{closure.name}</b><small>{span_text(closure)}</small></div>
          <button
            class="ghost icon small"
            aria-label="Remove {closure.name}, {dates.full(closure.first)}"
            on.click={change_calendar(:remove_closure(closure), "Removed {closure.name}.")}
          >
            <Icon name={icons.trash_2}/>
          </button>
        </li>
      }
    </ul>
    <NewClosure/>
  </div>
}

// These outlast the form, which goes when another section or layout is shown.
var typed_name = ""
var typed_first: time.Date? = none
var typed_last: time.Date? = none

view NewClosure() {
  var problem: Text? = none

  fn submit() {
    closure = read_closure(@typed_name, @typed_first, @typed_last) catch found {
      @problem = found.message
      return
    }

    change_calendar(:add_closure(closure), "Added {closure.name}.")
    (@typed_name, @typed_first, @typed_last, @problem) = ("", none, none, none)
    Window.focus("closure-name")
  }

  <form on.submit={submit()} on.input={@problem = none}>
    <label>
      "Closed for" <input id="closure-name" autocomplete="off" value={edit @typed_name}/>
    </label>
    <div class="span">
      <label>"First day" <input type="date" value={edit @typed_first}/></label>
      <label>"Last day, if several" <input type="date" value={edit @typed_last}/></label>
    </div>
    if @problem is some(message) { <small class="danger" role="alert">{message}</small> }
    <button class="primary">"Add closure"</button>
  </form>
}

fn read_closure(name: Str, first_date: time.Date?, last_date: time.Date?) -> Closure {
  if name.is_blank() {
    fail Problem { message: "Say what the court is closed for." }
  }

  start = first_date else fail Problem { message: "Give the first day of the closure." }
  (first, last) = (read_day(start), read_day(last_date else start))
  if last < first {
    fail Problem { message: "The last day can't come before the first." }
  }

  if last - first >= max_closure_days {
    fail Problem { message: "One closure can last up to a year." }
  }

  Closure { name: name.trim(), first, last }
}

fn read_day(date: time.Date) -> EnteredDay {
  entered_day(date) else fail Problem { message: "Give a year from 1900 to 2199." }
}

fn change_calendar(change: Change, news: Str) {
  before = copy desk.docket
  desk.apply([change])
  moved = moves.deadlines_moved(before, desk.calendar)
  toasts.show("{news} {moved.with_noun("deadline", "deadlines")} moved.")
}

fn span_text(closure: Closure) -> Text {
  first = dates.with_weekday(closure.first, desk.today)
  if closure.last == closure.first { return first }
  "{first} to {dates.with_weekday(closure.last, desk.today)}"
}
