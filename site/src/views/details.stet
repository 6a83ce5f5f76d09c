// The frame around whatever the clerk has opened.
import icons { Icon }
import ../desk
import ../rules/docket { Hearing }
import ../rules/moves { Shift }
import ../selection { Move, Subject }
import ../text/dates
import ./cell_details { CellDetails }
import ./move_report { MoveReport }

pub view Details(subject: Subject) {
  match subject {
    :cell(hearing_id, step_id) => {
      hearing = desk.docket.hearing(hearing_id) else return
      step = desk.rulebook.step(step_id) else return
      <Frame
        title={step.name}
        subtitle="{hearing.name}, hearing on {dates.with_weekday(hearing.day, desk.today)}"
      >
        if selection.move_since_press is some(move) { <MoveCard move={move}/> }
        // The form offers today's date, so it starts over on a new day too.
        <CellDetails key={(hearing_id, step_id, desk.today)} hearing={hearing} step={step}/>
      </Frame>
    }
    :move(move) => {
      hearing = desk.docket.hearing(move.hearing) else return
      <Frame title={hearing.name} subtitle={move_text(move)}>
        <MoveReport shifts={shifts_of(hearing, move)}/>
      </Frame>
    }
  }
}

// A move's report, set apart from the cell's details that it's shown with.
view MoveCard(move: Move) {
  hearing = desk.docket.hearing(move.hearing) else return

  <section class="card move-card">
    <hgroup><h3>{hearing.name}</h3><p>{move_text(move)}</p></hgroup>
    <MoveReport shifts={shifts_of(hearing, move)}/>
  </section>
}

fn move_text(move: Move) -> Text {
  verb = if move.to > move.from { "Postponed" } else { "Brought forward" }
  "{verb} from {dates.short(move.from, desk.today)} to {dates.short(move.to, desk.today)}"
}

fn shifts_of(hearing: Hearing, move: Move) -> List<Shift> {
  moves.shifts(desk.docket, Hearing { ..hearing, day: move.from }, move.to)
}

view Frame(title: Str, subtitle: Str, children: view()) {
  <section class="details" aria-label="Details">
    <header>
      <hgroup><h2>{title}</h2><p>{subtitle}</p></hgroup>
      <button
        id="close-details"
        class="ghost icon"
        aria-label="Close details"
        on.click={selection.close()}
      >
        <Icon name={icons.x}/>
      </button>
    </header>
    children()
  </section>
}
