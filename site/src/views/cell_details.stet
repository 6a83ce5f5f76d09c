// All that there is to say about one cell, and the form that marks its step as done.
import icons { Icon }
import time
import widgets/tabs
import ../desk
import ../rules/cell { Cell, Limit, Work }
import ../rules/days { date_of, entered_day }
import ../rules/docket { Hearing }
import ../rules/rulebook { Step }
import ../text/dates
import ../text/explanation
import ../text/wording { deadline_text, limit_text }
import ./day_by_day { DayByDay }
import ./order_form { OrderForm }

table Edge | title: Str {
  deadline | "Deadline"
  earliest | "Earliest allowed"
}

pub view CellDetails(hearing: Hearing, step: Step) {
  var chosen_edge: Edge? = none

  live schedule = desk.docket.schedule(hearing)
  live cell = @schedule.cell(step.id)
  live edges = Edge.all.filter(edge => edge is :deadline or @cell.earliest is not none)

  // It's the earliest date that explains why a step was done too early.
  live was_too_early =
    @cell.needs_repeating() and @cell.done.any(work => @cell.is_too_early(work.day))
  live edge: Edge = match @chosen_edge {
    some(chosen) if @edges.has(chosen) => chosen
    else => if @was_too_early { :earliest } else { :deadline }
  }

  <div class="stack">
    if explanation.conflict_text(@cell, desk.today) is some(text) {
      <p class="alert danger">{text}</p>
    }
    <p
      class="alert progress"
      class.success={@cell.is_needed and @cell.progress() is :on_time(_)}
      class.warning={@cell.needs_repeating()}
      class.danger={
        @cell.is_overdue(desk.today) or (@cell.is_needed and @cell.progress() is :late(_))
      }
      role="status"
    >
      {explanation.progress_text(@cell, desk.today)}
    </p>
    <div class="segmented need" role="group" aria-label="Whether it's needed">
      for is_needed in [true, false] {
        <button
          aria-pressed={is_needed == @cell.is_needed}
          on.click={desk.apply_or_warn(:choose(hearing.id, step.id, is_needed))}
        >
          if is_needed { "Needed" } else { "Not needed" }
        </button>
      }
    </div>
    <Completions hearing={hearing} step={step} cell={@cell}/>
    <OrderForm hearing={hearing.id} step={step.id} deadline={@cell.deadline}/>
    <tabs.Tabs
      id="edges"
      class="edges"
      aria-label="Date to explain"
      items={@edges}
      selected={@edge}
      on.select={@chosen_edge = value}
    >
      view label(edge) {
        <span class="edge">
          <small>{edge.title}</small><b>{edge_text(@cell, edge)}</b>
        </span>
      }
    </tabs.Tabs>
    <tabs.Panel id="edges" class="count">
      is_overruled = @edge is :deadline and @cell.deadline.is_by_order()
      if is_overruled {
        <p class="muted overruled">"The order takes the place of this count."</p>
      }
      <DayByDay
        title={if is_overruled { "By the rule alone" } else { @edge.title }}
        limit={limit_at(@cell, @edge)}
        schedule={@schedule}
      />
    </tabs.Panel>
  </div>
}

fn limit_at(cell: Cell, edge: Edge) -> Limit {
  if edge is :earliest and cell.earliest is some(earliest) {
    earliest
  } else {
    cell.deadline.by_rule
  }
}

fn edge_text(cell: Cell, edge: Edge) -> Text {
  if edge is :deadline {
    deadline_text(cell.deadline, desk.today)
  } else {
    limit_text(limit_at(cell, edge), desk.today)
  }
}

view Completions(hearing: Hearing, step: Step, cell: Cell) {
  var date: time.Date? = date_of(desk.today)
  var problem: Text? = none

  live recorded = desk.docket.completions
    .filter(it => it.hearing == hearing.id and it.step == step.id)
    .sorted_by(it => (it.day, it.hearing_day))

  fn record() {
    @problem = none
    day = entered_day(@date) else {
      @problem = "Give the date on which it was done."
      return
    }

    desk.apply([:record(hearing.completion(step.id, day))]) catch refusal {
      @problem = wording.refusal_text(refusal)

      // This form goes with its hearing, if another tab has finished or removed that.
      if desk.docket.open_hearing(hearing.id) is none { desk.warn(refusal) }
    }
  }

  <form class="mark-done" on.submit={record()} on.input={@problem = none}>
    <input id="done-on" type="date" aria-label="Done on" value={edit @date}/>
    <button class.primary={cell.is_outstanding()}>
      if cell.done.is_empty() { "Mark done" } else { "Mark done again" }
    </button>
  </form>
  if @problem is some(message) { <small class="danger" role="alert">{message}</small> }
  if not cell.done.is_empty() {
    <ul class="completions" class.muted={not cell.is_needed} aria-label="Days on which it was done">
      for done in @recorded key done {
        // The hearing's date also tells apart two that were done on the same day.
        is_dated = step.repeats_on_move or @recorded.count(it => it.day == done.day) > 1
        purpose = if is_dated {
          ", {wording.purpose_text(done.hearing_day, desk.today)}"
        } else {
          ""
        }
        <li>
          <span>"Done {dates.with_weekday(done.day, desk.today)}{purpose}"</span>
          if cell.is_needed
              and cell.is_too_old(Work { day: done.day, hearing_day: done.hearing_day }) {
            <span class="badge warning">"Too old"</span>
          }
          <button
            class="ghost icon small end"
            aria-label="Remove the record of {dates.full(done.day)}{purpose}"
            data-tip="Remove, if it was a mistake"
            on.click={desk.apply_or_warn(:erase(done))}
          >
            <Icon name={icons.trash_2}/>
          </button>
        </li>
      }
    </ul>
  }
}
