// The frame around whatever the clerk has opened.
import icons { Icon }
import ../desk
import ../rules/docket { Hearing }
import ../rules/moves
import ../selection { Subject }
import ../text/dates
import ./cell_details { CellDetails }
import ./move_report { MoveReport }

pub view Details(subject: Subject) {
  match subject {
    :cell(hearing_id, step_id) => {
      hearing = desk.docket.hearing(hearing_id) else return
      step = desk.rulebook.step(step_id) else return
      <Frame
        title={step.name}
        subtitle="{hearing.name}, hearing on {dates.with_weekday(hearing.day, desk.today)}"
      >
        // The form offers today's date, so it starts over on a new day too.
        <CellDetails key={(hearing_id, step_id, desk.today)} hearing={hearing} step={step}/>
      </Frame>
    }
    :move(hearing_id, from, to) => {
      hearing = desk.docket.hearing(hearing_id) else return
      verb = if to > from { "Postponed" } else { "Brought forward" }
      <Frame
        title={hearing.name}
        subtitle="{verb} from {dates.short(from, desk.today)} to {dates.short(to, desk.today)}"
      >
        <MoveReport shifts={moves.shifts(desk.docket, Hearing { ..hearing, day: from }, to)}/>
      </Frame>
    }
  }
}

view Frame(title: Str, subtitle: Str, children: view()) {
  <section class="details" aria-label="Details">
    <header>
      <hgroup><h2>{title}</h2><p>{subtitle}</p></hgroup>
      <button
        id="close-details"
        class="ghost icon"
        aria-label="Close details"
        on.click={selection.close()}
      >
        <Icon name={icons.x}/>
      </button>
    </header>
    children()
  </section>
}
