// The grid as files: a spreadsheet to hand around, and a backup to open again.
import csv
import json
import ../rules/cell { Cell }
import ../rules/days { Day, date_of }
import ../rules/docket { Docket }
import ../rules/stored { Stored }
import ./wording

pub fn spreadsheet(docket: Docket, today: Day) -> Text {
  var writer = csv.Writer.for_people(',')
  writer.write_row(["Case", "Hearing", "Step", "Earliest allowed", "Deadline", "Done on", "Notes"])
  for hearing in docket.hearings {
    schedule = docket.schedule(hearing)
    for step in docket.rulebook.steps {
      cell = schedule.cell(step.id)
      (earliest, deadline, note) = match hearing.outcome {
        some(outcome) => ("", "", "{outcome.label}")
        none => (
          cell.earliest.map(limit => iso(limit.day())) else "",
          iso(cell.deadline.day()),
          notes(cell, today),
        )
      }

      done = cell.days_done().map(iso).join(" and ")
      writer.write_row([hearing.name, iso(hearing.day), step.name, earliest, deadline, done, note])
    }
  }

  // Excel needs the byte order mark to read names that have accents.
  "\u{feff}{writer.take_text()}"
}

fn iso(day: Day) -> Text { "{date_of(day)}" }

fn notes(cell: Cell, today: Day) -> Text {
  var labels = wording.flags(cell, today).map(flag => flag.label)
  if cell.deadline.is_by_order() { labels.push(wording.order_label) }
  if cell.earliest?.is_projected == true { labels.push("Earliest date is projected") }
  if cell.deadline.is_projected() { labels.push("Deadline is projected") }
  labels.join(". ")
}

pub fn backup(docket: Docket) -> Text { json.encode(Stored.of(docket.entries())) }

pub fn read_backup(text: Str) -> Docket? {
  Docket.of((try json.try_decode<Stored>(text)).entries())
}

pub proof fn a_backup_reads_back(docket: Docket) {
  claim read_backup(backup(docket))?.entries() == docket.entries()
}
