import test_tabs { BrowserTab, css, open_tab, wait }
import ./pages {
  ask_to_remove, cell_at, choose, enter_order, open_grid, row, save_elsewhere, saved,
}
import ./rules/calendar { Closure }
import ./rules/docket { Docket }
import ./rules/helpers {
  adams, baker, booking, cruz, march, mark_done, notice, test_call, three_hearings, two_hearings,
}

with test_tabs

fn with_two_of_each() -> Docket {
  var docket = two_hearings()
  docket.calendar.closures.push(Closure { name: "Storm", first: march(18), last: march(18) })
  mark_done(edit docket, adams, notice, march(1))
  docket
}

test "in every list, a double click removes just what one click does" {
  set_time_limit(120s)
  (opener, remove) = each(
    ("To do", "Remove Adams"),
    ("Closures", "Remove Storm, Mar 18, 2027"),
    (cell_at(adams, notice), "Remove the record of Feb 25, 2027"),
  )
  tab = open_grid(with_two_of_each())
  tab.click(opener)
  tab.click(remove)
  after_one_click = saved(tab)
  tab.click("Undo")
  expect saved(tab) != after_one_click
  tab.double_click(remove)
  expect saved(tab) == after_one_click
}

test "a removed hearing's details don't open again for the next hearing that's added" {
  tab = open_grid()
  tab.click(cell_at(baker, notice))
  tab.click("Remove Baker")
  tab.paste("New case", "Cruz\t3/30")
  expect tab.texts(css(".details hgroup")) == []
}

test "whatever was open on a removed hearing stays closed when another takes its id" {
  set_time_limit(120s)
  opened = each("details", "planner", "report")
  (mine, other) = (open_grid(), open_tab("/"))
  mine.click(if opened == "details" { cell_at(baker, notice) } else { "Move Baker" })
  if opened == "report" {
    mine.type("New date", "3/30")
    mine.click("Move hearing")
  }

  expect mine.count(css(".details, dialog[open]")) == 1
  other.click("Remove Baker")
  other.paste("New case", "Cruz\t3/30")
  expect mine.is_visible("Date of Cruz") and mine.count(css(".details, dialog[open]")) == 0
}

const miscounted = "Another tab has changed how many completions would go."

fn says_would_go(tab: BrowserTab, number: Str) -> Bool {
  tab.texts(css("dialog p")).any(text => " {text}".contains(" {number} would go"))
}

test "clearing the grid or removing a step counts the completions that are out of sight too" {
  set_time_limit(120s)
  var docket = three_hearings()
  docket.set_outcome(cruz, :held)
  if each(false, true) { docket.set_outcome(adams, :vacated) }
  tab = open_grid(docket)
  for target in ["File", "Clear the grid…"] { tab.click(target) }
  expect says_would_go(tab, "5 completions")
  tab.click("Cancel")
  ask_to_remove(tab, "Test call")
  expect says_would_go(tab, "1 completion")
  tab.press("escape")
  expect saved(tab) == docket and tab.is_focused("Remove step")

  tab.press("enter")
  tab.click("Remove it")
  expect saved(tab)?.completions == docket.completions.filter(it => it.step != test_call)
  expect tab.count(css("dialog")) == 0 and tab.count(css(".step-heading")) == 3
  tab.click("Undo")
  expect saved(tab) == docket
}

test "she's asked again if another tab changes how many would go, and a double click doesn't agree" {
  set_time_limit(120s)
  (accept, number) = each(("Clear it all", "6 completions"), ("Remove it", "2 completions"))
  tab = open_grid(three_hearings())
  if accept == "Remove it" {
    ask_to_remove(tab, "Test call")
  } else {
    for target in ["File", "Clear the grid…"] { tab.click(target) }
  }

  var theirs = three_hearings()
  mark_done(edit theirs, cruz, test_call, march(1))
  save_elsewhere(tab, theirs, is_heard: each(false, true))
  tab.double_click(accept)
  expect saved(tab) == theirs
    and says_would_go(tab, number)
    and tab.has_text(css("body"), miscounted)
  wait(1s)
  tab.click(accept)
  expect saved(tab)?.times_done(test_call) == 0
}

test "a frozen tab that knows of no completion still asks before it removes one with its step" {
  tab = open_grid()
  var theirs = two_hearings()
  mark_done(edit theirs, baker, booking, march(1))
  save_elsewhere(tab, theirs, is_heard: false)
  ask_to_remove(tab, "Booking")
  expect saved(tab) == theirs and says_would_go(tab, "1 completion")
}

test "a new step has none of a removed one's work, choices or orders, and Undo brings them back" {
  set_time_limit(120s)
  tab = open_grid(three_hearings())
  enter_order(tab, baker, test_call, "2027-03-17")
  choose(tab, cruz, test_call, "Not needed")
  ask_to_remove(tab, "Test call")
  expect says_would_go(tab, "1 completion")
  tab.click("Remove it")
  tab.click("Add step")
  tab.type("Name of the step", "Test call")
  tab.type("Deadline: how many days", "2")
  tab.click("Save step")
  expect [adams, baker, cruz].map(it => row(tab, it)[3])
    == ["Tue, Mar 2", "Thu, Mar 18", "Mon, Feb 22 Overdue"]

  for _ in 0..2 { tab.click("Undo") }
  expect [adams, baker, cruz].map(it => row(tab, it)[3]) == [
    "Tue, Mar 2 from Thu, Feb 25 Done Feb 26",
    "Wed, Mar 17 By order from Mon, Mar 15",
    "Mon, Feb 22 from Wed, Feb 17 Not needed",
  ]
}
