// The grid, which has a row for each hearing and a column for each step.
import fields
import icons { Icon }
import page
import time
import extra/data_table { Column, Query }
import extra/data_table/cells
import ../desk
import ../rules/days { date_of }
import ../rules/docket { Hearing, HearingId, Outcome }
import ../rules/rulebook { Step }
import ./commands
import ./grid_keys
import ./hearing_cells { CaseCell, DateCell }
import ./new_hearing { NewHearing }
import ./notices { Notices }
import ./printout { Printout }
import ./step_cell { RecordCell, StepCell, StepHeading }
import ./step_editor

// A hearing as the table sorts and searches it.
pub data Row { id: Int, name: Text, date: time.Date, outcome: Outcome? }
pub Row is fields.Fields

// This outlasts the grid, which goes when another section or layout is shown.
var shows_finished = false

pub view Grid() {
  var query = Query {}

  // A search looks through the finished hearings too.
  live offers_finished = @shows_finished or not @query.search_words().is_empty()
  live rows = desk.docket.hearings
    .filter(it => @offers_finished or it.is_open())
    .map(it => Row { id: Int(it.id), name: it.name, date: date_of(it.day), outcome: it.outcome })
  live finished = desk.docket.hearings.count(it => not it.is_open())
  live columns = columns_for(desk.rulebook.steps)
  live table = data_table.table(
    @rows,
    row => "{row.id}",
    @columns,
    @query,
    is_paged: false,
    on.query: @query = value,
  )

  <section id="grid" tabindex="-1" class="grid" aria-label="Grid">
    <Notices/>
    <div class="row tools">
      <data_table.Search table={@table} label="Find a case"/>
      <small class="muted hint">
        "Click a deadline to see how it's counted. ≈ means it waits on another step."
      </small>
      <button class="end" on.click={step_editor.add_step()}>
        <Icon name={icons.plus}/>"Add step"
      </button>
    </div>
    <div class="row tools finished">
      <label>
        <input type="checkbox" checked={edit @shows_finished}/>"Show finished ({@finished})"
      </label>
      <button class="ghost small end" on.click={commands.hold_past_hearings()}>
        "Mark past hearings held…"
      </button>
    </div>
    <Printout
      offered={@rows.size}
      listed={@table.positions.size}
      search={@table.shown_query.search}
    >
      <data_table.Table
        table={@table}
        label="Deadlines"
        empty={if @finished > 0 { "No open hearings." } else { "No hearings yet." }}
        class="pin-first deadlines"
      >
        view header(index, column) {
          if step_in(column.field) is some(step) {
            <StepHeading step={step}/>
          } else {
            <data_table.Header table={@table} index={index} column={column}/>
          }
        }
        view row(index, row) { <HearingRow table={@table} index={index} row={row}/> }
      </data_table.Table>
    </Printout>
    // A search would hide the new row.
    <NewHearing on.add={@table.show(@table.shown_query.unfiltered())}/>
  </section>
}

view HearingRow(table: data_table.table<Row>, index: Size, row: data_table.Row<Row>) {
  live hearing = Hearing {
    id: HearingId(row.record.id),
    name: row.record.name,
    day: row.record.date.day_number(),
    outcome: row.record.outcome,
  }

  live schedule = desk.docket.schedule(@hearing)

  fn press(event: KeyEvent, column: Size) {
    last = cells.Cell { line: table.positions.size - 1, column: table.visible_columns.size - 1 }
    target = grid_keys.destination(event, cells.Cell { line: index, column }, last) else return
    row_id = table.id_at(table.positions[target.line]) else return
    next = grid_keys.control_id(row_id, target.column)

    // Leaving a field saves it, and may open a move's report, whose button Enter would go on to
    // press. So Enter is left to save the field only if the keyboard has nowhere to go.
    if event.key != "Enter" or page.exists("#{next}:not(:focus)") { event.prevent_default() }
    Window.focus(next)
  }

  <data_table.TableRow table={table} index={index} row={row}>
    view cell(_, field) {
      column = table.visible_columns.find_where(it => it.field == field) else return
      id = grid_keys.control_id(row.id, column)
      <div class="slot" on.keydown={press(event, column)}>
        match field {
          "name" => <CaseCell id={id} hearing={@hearing}/>
          "date" => <DateCell id={id} hearing={@hearing}/>
          else => if step_in(field) is some(step) {
            cell = @schedule.cell(step.id)
            if @hearing.is_open() {
              <StepCell id={id} hearing={@hearing} step={step} cell={cell}/>
            } else {
              <RecordCell id={id} hearing={@hearing} step={step} days={cell.days_done()}/>
            }
          }
        }
      </div>
    }
  </data_table.TableRow>
}

fn columns_for(steps: [Step]) -> List<Column> {
  var columns: List<Column> = [
    data_table.column("name", "Case", width: 190),
    data_table.column("date", "Hearing", width: 150),
  ]

  for step in steps {
    columns.push(data_table.column(field_of(step), step.name, width: 144, has_data: false))
  }

  columns
}

fn field_of(step: Step) -> Text { "step-{Int(step.id)}" }

fn step_in(field: Str) -> Step? {
  desk.rulebook.steps.first_where(step => field_of(step) == field)
}
