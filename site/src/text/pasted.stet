// Reads hearings that were copied from a spreadsheet, with a case and a date in each row.
import extra/data_table/clipboard_text
import ../rules/changes { Change }
import ../rules/days { EnteredDay }

pub data UnreadableRow { number: Int }

// One bad row fails the whole paste, so that no hearing is left out unnoticed.
pub fn hearings(text: Str, read_date: fn(Str) -> EnteredDay?) -> List<Change> {
  claim if succeeds { result.all(change => change is :add_hearing(_, _)) }

  var found = List<Change>()
  for at, row in clipboard_text.read(text) {
    match row.filter(cell => not cell.is_blank()) {
      [] => continue
      [name, date] if read_date(date) is some(day) => found.push(:add_hearing(name.trim(), day))
      else => fail UnreadableRow { number: at + 1 }
    }
  }

  found
}
