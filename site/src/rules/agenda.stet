// The work that's waiting, across all of the hearings.
import ./cell { Cell }
import ./days { Day }
import ./docket { Docket, Hearing }
import ./rulebook { Step }

pub const days_ahead = 14

pub data Item { hearing: Hearing, step: Step, cell: Cell }

// Each list is in the order of its deadlines.
pub data Agenda { troubled: List<Item>, upcoming: List<Item> }

pub fn Agenda.of(docket: Docket, today: Day) -> Agenda {
  var troubled = List<Item>(), upcoming = List<Item>()
  for hearing in docket.hearings {
    schedule = docket.schedule(hearing)
    for step in docket.rulebook.steps {
      cell = schedule.cell(step.id)
      if cell.needs_attention(today) {
        troubled.push(Item { hearing, step, cell })
      } else if cell.is_outstanding() and cell.deadline.day() <= today + days_ahead {
        upcoming.push(Item { hearing, step, cell })
      }
    }
  }

  troubled.sort_by(item => item.cell.deadline.day())
  upcoming.sort_by(item => item.cell.deadline.day())
  Agenda { troubled, upcoming }
}
