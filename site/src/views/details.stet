// The frame around whatever the clerk has opened.
import icons { Icon }
import ../desk
import ../rules/docket { Hearing }
import ../rules/moves { Shift }
import ../selection { Move, Subject }
import ../text/dates
import ./cell_details { CellDetails }
import ./move_report { MoveReport }

// What's said of a move, whether it fills the frame or is shown with a cell's details.
data Report { case: Text, summary: Text, shifts: List<Shift> }

pub view Details(subject: Subject) {
  live report = report_on(selection.reported)

  match subject {
    :cell(hearing_id, step_id) => {
      hearing = desk.docket.hearing(hearing_id) else return
      step = desk.rulebook.step(step_id) else return
      <Frame
        title={step.name}
        subtitle="{hearing.name}, hearing on {dates.with_weekday(hearing.day, desk.today)}"
      >
        if @report is some(report) {
          <section class="card move-card">
            <hgroup><h3>{report.case}</h3><p>{report.summary}</p></hgroup>
            <MoveReport shifts={report.shifts}/>
          </section>
        }
        // The form offers today's date, so it starts over on a new day too.
        <CellDetails key={(hearing_id, step_id, desk.today)} hearing={hearing} step={step}/>
      </Frame>
    }
    :report => if @report is some(report) {
      <Frame title={report.case} subtitle={report.summary}>
        <MoveReport shifts={report.shifts}/>
      </Frame>
    }
  }
}

fn report_on(reported: Move?) -> Report? {
  Move { hearing: id, from, to } = try reported
  hearing = try desk.docket.hearing(id)
  verb = if to > from { "Postponed" } else { "Brought forward" }
  Report {
    case: hearing.name,
    summary: "{verb} from {dates.short(from, desk.today)} to {dates.short(to, desk.today)}",
    shifts: moves.shifts(desk.docket, Hearing { ..hearing, day: from }, to),
  }
}

view Frame(title: Str, subtitle: Str, children: view()) {
  <section class="details" aria-label="Details">
    <header>
      <hgroup><h2>{title}</h2><p>{subtitle}</p></hgroup>
      <button
        id="close-details"
        class="ghost icon"
        aria-label="Close details"
        on.click={selection.close()}
      >
        <Icon name={icons.x}/>
      </button>
    </header>
    children()
  </section>
}
