// Hearings that have been held or vacated.
import test_tabs { BrowserTab, css, open_tab, role, wait }
import ./pages {
  cell_at, finish, list_sizes, open_grid, open_rules, out_of_date, retype, row, save_elsewhere,
  saved,
}
import ./rules/docket { Docket }
import ./rules/helpers { adams, baker, cruz, march, mark_done, notice, objection, three_hearings }

with test_tabs

const hold_past = "Mark past hearings held…"

fn cases(tab: BrowserTab) -> List<Text> {
  ["Adams", "Baker", "Cruz"].filter(case => tab.is_visible("Name of {case}")).map(case => "{case}")
}

fn search(tab: BrowserTab, words: Str) {
  tab.type("Find a case", words)
  wait(1s)
}

fn with_cruz_held() -> Docket {
  var docket = three_hearings()
  docket.set_outcome(cruz, :held)
  docket
}

test "a finished hearing leaves the lists and the grid, until it's searched for or undone" {
  set_time_limit(120s)
  tab = open_grid(three_hearings())
  finish(tab, "Baker", "Held")
  expect tab.is_visible("A hearing can't be marked held before its day.")
    and tab.is_disabled("Undo")
  tab.click(hold_past)
  expect tab.is_visible("Mark 1 past hearing as held?")
  tab.click("Mark held")
  expect cases(tab) == ["Adams", "Baker"] and list_sizes(tab) == [0, 2]
  expect tab.is_visible("Show finished (1)")
  finish(tab, "Baker", "Vacated")
  expect cases(tab) == ["Adams"] and list_sizes(tab) == [0, 0]

  for (words, found, outcomes) in [
    ("Cruz", "Cruz", "Held"), ("Baker", "Baker", "Vacated"), (" ", "Adams", ""),
  ] {
    search(tab, words)
    expect cases(tab).join(" ") == found and tab.texts(css(".outcome")).join(" ") == outcomes
  }

  search(tab, "")
  for _ in 0..2 { tab.click("Undo") }
  expect saved(tab) == three_hearings() and cases(tab).size == 3 and list_sizes(tab) == [2, 2]
}

test "a change of rule can't make a finished hearing's record look late, until it's reopened" {
  tab = open_grid(three_hearings())
  finish(tab, "Cruz", "Held")
  open_rules(tab, "Notice")
  tab.type("Deadline: how many days", "15")
  tab.click("Save step")
  tab.reload()
  tab.click("Show finished (1)")
  expect row(tab, cruz) == ["Done Feb 9", "", "", ""] and tab.count(css(".record .badge")) == 0
  tab.click("Reopen Cruz")
  expect row(tab, cruz)[0] == "Wed, Feb 3 Done late, Feb 9"
}

test "a finished row shows each day that a step was done, and offers no way to edit it" {
  var docket = three_hearings()
  docket.move_hearing(cruz, march(-1))
  for day in [-19, -25] { mark_done(edit docket, cruz, notice, march(day)) }
  docket.set_outcome(cruz, :held)
  tab = open_grid(docket)
  tab.click("Show finished (1)")
  expect row(tab, cruz)[0] == "Done Feb 3 Done Feb 9"
  tab.click(cell_at(cruz, notice))
  for absent in ["Close details", "Move Cruz", "Remove Cruz", "Court is closed"] {
    expect not tab.is_visible(absent)
  }

  expect tab.attribute("Date of Cruz", "readonly") is not none
}

test "a tab that hasn't heard that a hearing was finished can't change it" {
  set_time_limit(120s)
  action = each("move", "vacate", "Remove Cruz", "Mark done", "Not needed")
  mine = open_grid(three_hearings())
  mine.click(cell_at(cruz, objection))
  theirs = with_cruz_held()
  save_elsewhere(mine, theirs, is_heard: false)
  match action {
    "move" => retype(mine, "Cruz", "3/30")
    "vacate" => finish(mine, "Cruz", "Vacated")
    else => mine.click(role(:button, action))
  }

  expect saved(mine) == theirs and cases(mine) == ["Adams", "Baker"]
  expect mine.has_text(css("body"), out_of_date)
}

test "whatever was open on a hearing closes when it's finished, and stays closed" {
  set_time_limit(120s)
  opened = each("details", "planner", "report")
  (mine, other) = (open_grid(three_hearings()), open_tab("/"))
  match opened {
    "details" => mine.click(cell_at(baker, notice))
    "planner" => mine.click("Move Baker")
    else => retype(mine, "Baker", "3/30")
  }

  expect mine.count(css(".details, dialog[open]")) == 1
  finish(other, "Baker", "Vacated")
  expect mine.count(css(".details, dialog[open]")) == 0
  other.click("Undo")
  expect cases(mine).size == 3 and mine.count(css(".details, dialog[open]")) == 0
}

test "a printout has a finished hearing if the grid does, and otherwise counts it" {
  set_time_limit(120s)
  tab = open_grid(with_cruz_held())
  tab.set_printing(true)
  expect tab.texts(css(".case")) == ["Adams", "Baker"] and not tab.is_visible("Finish Adams")
  expect tab.texts(css(".left-out")) == ["This leaves out 1 finished hearing."]
  tab.set_printing(false)
  search(tab, "Baker")
  tab.set_printing(true)
  expect tab.texts(css(".left-out")) == ["A search for “Baker” has left out 2 hearings."]
  tab.set_printing(false)
  search(tab, "")
  tab.click("Show finished (1)")
  tab.set_printing(true)
  expect tab.texts(css(".case")) == ["Adams", "Baker", "Cruz"]
  expect tab.is_visible("Held") and tab.count(css(".left-out")) == 0
}

test "a hearing is finished, read and reopened with the keys, on a desk or a phone" {
  set_time_limit(120s)
  tab = open_grid(three_hearings())
  tab.resize(each(1440, 390), 800)
  tab.focus("Finish Adams")
  for key in ["enter", "down", "enter"] { tab.press(key) }
  expect saved(tab)?.hearing(adams)?.outcome == :vacated and tab.is_focused(css("#grid"))
  tab.press_in(role(:checkbox, "Show finished (1)"), "space")
  tab.press_in(cell_at(baker, notice), "up")
  expect tab.is_focused(cell_at(adams, notice)) and not tab.overflows_horizontally(css("html"))
  tab.press_in("Reopen Adams", "enter")
  expect saved(tab) == three_hearings() and tab.is_focused("Finish Adams")
  for key in ["enter", "down", "enter"] { tab.press(key) }
  expect tab.is_focused("Reopen Adams")
}

test "Down on the Finish button opens its menu, and the arrows then stay in it" {
  tab = open_grid(three_hearings())
  tab.press_in("Finish Adams", "down")
  expect tab.is_focused(role(:menuitem, "Held"))
  for key in ["right", "left", "up"] { tab.press(key) }
  expect tab.is_focused(role(:menuitem, "Vacated"))
  tab.press("escape")
  expect tab.is_focused("Finish Adams") and saved(tab) == three_hearings()
}

test "one command holds the open hearings before today, once she agrees, as one step for Undo" {
  var docket = three_hearings()
  for (case, day) in [("Diaz", 0), ("Egan", 1), ("Fox", -9)] {
    docket.add_hearing(case, march(day))
  }

  fox = docket.hearings.last() else panic("it was just added")
  docket.set_outcome(fox.id, :vacated)
  tab = open_grid(docket)
  tab.click(hold_past)
  expect tab.is_visible("Mark 2 past hearings as held?")
  tab.click("Cancel")
  expect saved(tab) == docket
  tab.click(hold_past)
  tab.click("Mark held")
  expect saved(tab)?.hearings.map(it => it.outcome) == [none, none, :held, :held, none, :vacated]
  tab.click(hold_past)
  expect tab.is_visible("No open hearing is dated before today.") and tab.count(css("dialog")) == 0
  tab.click("Undo")
  expect saved(tab) == docket and tab.is_disabled("Undo")
}

test "the command holds no hearing that another tab has moved or added since it asked" {
  set_time_limit(120s)
  (mine, other) = (open_grid(three_hearings()), open_tab("/"))
  mine.click(hold_past)
  retype(other, "Cruz", "2/25")
  mine.click("Mark held")
  expect mine.has_text(css("body"), out_of_date) and mine.is_visible("Show finished (0)")
  mine.click(hold_past)
  other.paste("New case", "Diaz\t2/26")
  mine.click("Mark held")
  expect saved(mine)?.open_hearings().map(it => it.name) == ["Adams", "Baker", "Diaz"]
}

test "a grid whose hearings are all finished doesn't say that it has none" {
  var docket = three_hearings()
  for id in [adams, baker, cruz] { docket.set_outcome(id, :vacated) }
  tab = open_grid(docket)
  expect tab.is_visible("No open hearings.") and tab.is_visible("Show finished (3)")
}

test "a finished hearing can be renamed, and a search finds it by that name after a reload" {
  set_time_limit(120s)
  tab = open_grid(three_hearings())
  finish(tab, "Cruz", "Held")
  tab.click("Show finished (1)")
  tab.type("Name of Cruz", "Cruz v. Lane")
  tab.press("enter")
  expect tab.texts(css(".outcome")) == ["Held"] and row(tab, cruz) == ["Done Feb 9", "", "", ""]
  tab.reload()
  expect not tab.is_checked(role(:checkbox, "Show finished (1)"))
  expect cases(tab) == ["Adams", "Baker"] and tab.count(css(".case")) == 2
  search(tab, "Lane")
  expect tab.is_visible("Name of Cruz v. Lane") and tab.count(css(".case")) == 1
  expect tab.texts(css(".outcome")) == ["Held"] and row(tab, cruz) == ["Done Feb 9", "", "", ""]
}
