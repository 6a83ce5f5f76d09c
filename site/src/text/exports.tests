import ../rules/changes
import ../rules/helpers {
  adams, baker, court_days, cruz, day_of, march, mark_done, notice, test_call, three_hearings,
  two_hearings,
}
import ../rules/rulebook { Anchor, Rule, Step, StepId }

const first_release_backup: Str = embed "first_release_backup.json"

data Line {
  case: Text,
  hearing: Text,
  step: Text,
  earliest: Text,
  deadline: Text,
  done: Text,
  notes: Text,
}

Line is csv.Csv {
  case as "Case"
  hearing as "Hearing"
  step as "Step"
  earliest as "Earliest allowed"
  deadline as "Deadline"
  done as "Done on"
  notes as "Notes"
}

fn lines_of(docket: Docket) -> List<Text> {
  csv.decode<Line>(spreadsheet(docket, march(1)), ',').map(it => {
    [it.case, it.hearing, it.step, it.earliest, it.deadline, it.done, it.notes].join("|")
  })
}

test "the spreadsheet has a line for each cell" {
  var docket = two_hearings()
  docket.move_hearing(adams, march(30))
  lines = lines_of(docket)
  expect lines.size == 8
  expect lines[0] == "Adams|2027-03-30|Notice|2027-03-02|2027-03-12|2027-02-25|Repeat: done Feb 25"
  expect lines[1] == "Adams|2027-03-30|Reply||2027-03-17||Deadline is projected"
  expect lines[2] == "Adams|2027-03-30|Booking|2027-03-18|2027-03-18||Earliest date is projected"
  expect lines[6] == "Baker|2027-03-04|Booking|2027-02-22|2027-02-23||Overdue"
}

test "the spreadsheet has every day on which a step was done, in order" {
  var docket = two_hearings()
  mark_done(edit docket, adams, notice, march(-10))
  expect csv.decode<Line>(spreadsheet(docket, march(1)), ',')[0].done == "2027-02-18 and 2027-02-25"
}

test "a finished hearing's lines have only what was done, and how it ended" {
  var docket = three_hearings()
  docket.set_outcome(baker, :vacated)
  docket.set_outcome(cruz, :held)
  lines = lines_of(docket)
  expect lines.size == 12 and lines[7] == "Baker|2027-03-22|Test call||||Vacated"
  expect lines[8] == "Cruz|2027-02-24|Notice|||2027-02-09|Held"
}

test "the spreadsheet gives the grid's notes for work that's not needed, or was for another date" {
  var docket = three_hearings()
  docket.move_hearing(adams, march(32))
  expect lines_of(docket)[0] == "Adams|2027-04-01|Notice||2027-03-18|2027-02-16|Repeat: done Feb 16"
  mark_done(edit docket, adams, notice, day_of("2027-02-16"))
  expect lines_of(docket)[0] == "Adams|2027-04-01|Notice||2027-03-18|2027-02-16|Done Feb 16"
  expect lines_of(docket)[6] == "Baker|2027-03-22|Interpreter||2027-03-15||Not needed"
}

test "the spreadsheet gives an order's date and says so, unless its hearing is finished" {
  var docket = three_hearings()
  docket.enter_order(adams, notice, day_of("2027-02-12"))
  docket.enter_order(cruz, test_call, day_of("2027-02-23"))
  docket.set_outcome(cruz, :held)
  lines = lines_of(docket)
  expect lines[0] == "Adams|2027-03-04|Notice||2027-02-12|2027-02-16|Done late, Feb 16. By order"
  expect lines[11] == "Cruz|2027-02-24|Test call||||Held"
}

test "a backup keeps the settings, the choices, the orders, the outcomes and the remembered dates" {
  var docket = three_hearings()
  docket.move_hearing(adams, march(32))
  docket.set_outcome(cruz, :held)
  docket.enter_order(adams, notice, march(3))
  docket.choose(adams, notice, false)
  expect read_backup(backup(docket)) == docket
}

test "the longest chain of rules gives real dates, from the first day or the last" {
  (hearing, length, expected) =
    each(("1900-01-01", -999, "1517-01-29"), ("2199-12-31", 999, "2582-12-03"))
  var docket = Docket.empty()
  docket.add_hearing("Adams", day_of(hearing))
  for at in 0..100 {
    anchor: Anchor = if at == 0 { :hearing } else { :deadline_of(StepId(at)) }
    rule = Rule { period: court_days(length), anchor }
    changes.apply(
      edit docket,
      :add_step(Step { id: StepId(0), name: "Step {at}", deadline: rule }),
      march(1),
    )
  }

  expect csv.decode<Line>(spreadsheet(docket, march(1)), ',').last()?.deadline == expected
}

test "a backup reads back, unless it has been damaged" {
  text = backup(two_hearings())
  expect read_backup(text) == two_hearings()
  expect read_backup(text[..text.size - 1]) is none
  expect read_backup(text.replace(`"hearing":2`, `"hearing":3`)) is none
  expect read_backup(text.replace(`"id":2,"name":"Baker"`, `"id":1,"name":"Baker"`)) is none
  expect read_backup(text.replace(`"step":4`, `"step":5`)) is none
  expect read_backup(text.replace(`"Reply"`, `"notice"`)) is none
  expect read_backup(`{}`) is none
}

test "a backup from the first release still opens" {
  expect read_backup(first_release_backup) == two_hearings()
}
