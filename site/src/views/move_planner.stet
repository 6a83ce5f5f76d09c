// A calendar that shows what each possible new date would cost, before a hearing is moved.
import icons { Icon }
import widgets/dialog
import ../desk
import ../rules/days { Day, EnteredDay, monday_of }
import ../rules/docket { Hearing, HearingId }
import ../rules/moves { Outlook }
import ../selection
import ../text/dates
import ../text/wording
import ./move_report { MoveReport }
import ./weeks { Weeks }

const days_shown = 6 * 7

var planned: HearingId? = none

pub fn plan_move(hearing: HearingId) { @planned = hearing }

pub view MovePlanner() {
  // Otherwise it would open again when the hearing was reopened, or a new one was given its id.
  task forget_what_has_gone {
    run while @planned is some(id) and desk.docket.open_hearing(id) is none

    @planned = none
  }

  if @planned is some(id) and desk.docket.open_hearing(id) is some(hearing) {
    <MoveDialog key={id} hearing={hearing}/>
  }
}

view MoveDialog(hearing: Hearing) {
  var typed = ""
  var first_shown: Day = monday_of(hearing.day)

  live last_shown = @first_shown + days_shown - 1
  live target = desk.read_date(@typed)

  fn reveal_target() {
    if @target is some(day) and not (@first_shown <= day <= @last_shown) {
      @first_shown = monday_of(day)
    }
  }

  fn submit() {
    day = @target else return
    selection.move_and_report(hearing, day)
    @planned = none
  }

  <dialog.Dialog class="move-dialog" aria-label="Move a hearing" on.close={@planned = none}>
    <h2>"Move {hearing.name} from {dates.with_weekday(hearing.day, desk.today)}"</h2>
    <form on.submit={submit()}>
      <div class="halves">
        <div>
          <div class="pager">
            <button
              type="button"
              class="ghost icon"
              aria-label="Earlier weeks"
              on.click={@first_shown -= days_shown}
            >
              <Icon name={icons.chevron_left}/>
            </button>
            <b>"{dates.short(@first_shown, desk.today)} to {dates.full(@last_shown)}"</b>
            <button
              type="button"
              class="ghost icon"
              aria-label="Later weeks"
              on.click={@first_shown += days_shown}
            >
              <Icon name={icons.chevron_right}/>
            </button>
          </div>
          <Weeks first={@first_shown} last={@last_shown}>
            view square(day) {
              if day == hearing.day {
                <span class="present">"now"</span>
              } else if desk.calendar.is_open(day) and EnteredDay.of(day) is some(choice) {
                <Choice
                  hearing={hearing}
                  day={choice}
                  is_chosen={@target == choice}
                  on.choose={@typed = dates.full(choice)}
                />
              }
            }
          </Weeks>
          <p class="legend">
            <span class="success"><Icon name={icons.check}/>"Nothing to repeat"</span>
            <span class="warning"><Icon name={icons.repeat}/>"To repeat"</span>
            <span class="danger"><Icon name={icons.triangle_alert}/>"Can't be on time"</span>
          </p>
        </div>
        <div class="stack outcome">
          <label>
            "New date"
            <input
              autofocus
              autocomplete="off"
              placeholder="Pick a day, or type one"
              value={edit @typed}
              on.input={reveal_target()}
            />
          </label>
          if @target is some(day) {
            if not desk.calendar.is_open(day) {
              <p class="warning">"The court is closed on {dates.full(day)}."</p>
            }
            <MoveReport shifts={moves.shifts(desk.docket, hearing, day)}/>
          } else if @typed.is_blank() {
            <p class="muted">
              "Each day shows what moving there would cost. Pick one to see every step's new deadline. Nothing changes until you move the hearing."
            </p>
          } else {
            <p class="muted">{wording.not_a_date(@typed)}</p>
          }
        </div>
      </div>
      <footer>
        <button type="button" on.click={@planned = none}>"Cancel"</button>
        <button class="primary" disabled={@target is none or @target == hearing.day}>
          "Move hearing"
        </button>
      </footer>
    </form>
  </dialog.Dialog>
}

view Choice(hearing: Hearing, day: EnteredDay, is_chosen: Bool, on.choose) {
  live outlook = moves.outlook(desk.docket, hearing, day, desk.today)

  <button
    type="button"
    class="plain choice"
    class.repeats={@outlook.repeats > 0}
    class.missed={@outlook.missed > 0}
    aria-label="{dates.short(day, desk.today)}: {outlook_text(@outlook)}"
    aria-pressed={is_chosen}
    on.click={on.choose()}
  >
    if @outlook.repeats > 0 { <Icon name={icons.repeat}/> "{@outlook.repeats}" }
    if @outlook.missed > 0 { <Icon name={icons.triangle_alert}/> }
    if @outlook.repeats + @outlook.missed == 0 { <Icon name={icons.check}/> }
  </button>
}

fn outlook_text(outlook: Outlook) -> Text {
  repeats = if outlook.repeats == 0 { "nothing to repeat" } else { "{outlook.repeats} to repeat" }
  if outlook.missed == 0 { repeats } else { "{repeats}, {outlook.missed} can't be on time" }
}
