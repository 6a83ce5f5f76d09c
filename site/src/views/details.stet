// The frame around whatever the clerk has opened.
import icons { Icon }
import ../desk
import ../selection { Subject }
import ../text/dates
import ./cell_details { CellDetails }

pub view Details(subject: Subject) {
  match subject {
    :cell(hearing_id, step_id) => {
      hearing = desk.docket.hearing(hearing_id) else return
      step = desk.rulebook.step(step_id) else return
      <Frame
        title={step.name}
        subtitle="{hearing.name}, hearing on {dates.with_weekday(hearing.day, desk.today)}"
      >
        // The form offers today's date, so it starts over on a new day too.
        <CellDetails key={(hearing_id, step_id, desk.today)} hearing={hearing} step={step}/>
      </Frame>
    }
  }
}

view Frame(title: Str, subtitle: Str, children: view()) {
  <section class="details" aria-label="Details">
    <header>
      <hgroup><h2>{title}</h2><p>{subtitle}</p></hgroup>
      <button class="ghost icon" aria-label="Close details" on.click={selection.close()}>
        <Icon name={icons.x}/>
      </button>
    </header>
    children()
  </section>
}
