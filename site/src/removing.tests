import test_tabs { css, open_tab }
import ./pages { cell_at, open_grid, saved }
import ./rules/calendar { Closure }
import ./rules/docket { Docket }
import ./rules/helpers { adams, baker, march, mark_done, notice, two_hearings }

with test_tabs

fn with_two_of_each() -> Docket {
  var docket = two_hearings()
  docket.calendar.closures.push(Closure { name: "Storm", first: march(18), last: march(18) })
  mark_done(edit docket, adams, notice, march(1))
  docket
}

test "in every list, a double click removes just what one click does" {
  set_time_limit(120s)
  (opener, remove) = each(
    ("To do", "Remove Adams"),
    ("Closures", "Remove Storm, Mar 18, 2027"),
    (cell_at(adams, notice), "Remove the record of Feb 25, 2027"),
  )
  tab = open_grid(with_two_of_each())
  tab.click(opener)
  tab.click(remove)
  after_one_click = saved(tab)
  tab.click("Undo")
  expect saved(tab) != after_one_click
  tab.double_click(remove)
  expect saved(tab) == after_one_click
}

test "a removed hearing's details don't open again for the next hearing that's added" {
  tab = open_grid()
  tab.click(cell_at(baker, notice))
  tab.click("Remove Baker")
  tab.paste("New case", "Cruz\t3/30")
  expect tab.texts(css(".details hgroup")) == []
}

test "whatever was open on a removed hearing stays closed when another takes its id" {
  set_time_limit(120s)
  opened = each("details", "planner", "report")
  (mine, other) = (open_grid(), open_tab("/"))
  mine.click(if opened == "details" { cell_at(baker, notice) } else { "Move Baker" })
  if opened == "report" {
    mine.type("New date", "3/30")
    mine.click("Move hearing")
  }

  expect mine.count(css(".details, dialog[open]")) == 1
  other.click("Remove Baker")
  other.paste("New case", "Cruz\t3/30")
  expect mine.is_visible("Date of Cruz") and mine.count(css(".details, dialog[open]")) == 0
}
