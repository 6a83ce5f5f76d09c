// Steps that a hearing doesn't need.
import test_tabs { css, role }
import ./pages {
  cell_at, choose, findings, list_sizes, open_grid, open_rules, retype, row, saved, switch_setting,
}
import ./rules/helpers {
  adams, baker, booking, cruz, interpreter, notice, objection, test_call, three_hearings,
  two_hearings,
}

with test_tabs

test "a cell that isn't needed keeps its dates through a move, until it's marked done" {
  tab = open_grid(three_hearings())
  choose(tab, baker, notice, "Not needed")
  expect row(tab, baker)[..2] == ["Mon, Mar 8 Not needed", "Thu, Mar 11"]
  expect tab.texts(css(".unneeded .deadline")) == ["Mon, Mar 8", "Mon, Mar 15", "Wed, Feb 17"]
  tab.click(cell_at(baker, objection))
  expect tab.texts(css(".trail li"))[0] == "Mon, Mar 8 Notice isn't needed, so its deadline is used"
  retype(tab, "Baker", "3/29")
  expect row(tab, baker)[..2] == ["Mon, Mar 15 Not needed", "Thu, Mar 18"]
  tab.click(cell_at(baker, notice))
  expect tab.texts(css(".need [aria-pressed=true]")) == ["Not needed"]
  tab.click("Mark done")
  expect row(tab, baker)[..2] == ["Mon, Mar 15 Done Mar 1", "Thu, Mar 4"]
  expect tab.texts(css(".need [aria-pressed=true]")) == ["Needed"]
}

test "a cell that isn't needed keeps its completions, and is left out of the planner's counts" {
  tab = open_grid(three_hearings())
  choose(tab, adams, test_call, "Not needed")
  expect tab.texts(css(".progress, .completions.muted li"))
    == ["Not needed for this hearing.", "Done Fri, Feb 26"]
  expect saved(tab)?.completions == three_hearings().completions
  tab.click("Move Adams")
  tab.click("Apr 1: 1 to repeat")
  expect findings(tab) == ["Too old, and to be repeated: Notice"]
  tab.click("Cancel")
  tab.click("Undo")
  expect saved(tab) == three_hearings()
}

test "a move doesn't warn that a step is impossible, overdue or late if it isn't needed" {
  set_time_limit(120s)
  var docket = two_hearings()
  for step in [notice, booking] { docket.choose(baker, step, false) }
  tab = open_grid(docket)
  tab.click("Move Baker")
  tab.click("Mar 2: nothing to repeat")
  expect findings(tab) == ["No completed step needs repeating."]
  expect tab.texts(css(".shifts .title"))[..3]
    == ["Notice Not needed", "Reply Done Feb 18", "Booking No possible day Not needed"]
}

test "a step with no possible day stays flagged when it isn't needed, but leaves the list" {
  tab = open_grid(three_hearings())
  open_rules(tab, "Test call")
  tab.type("Earliest date: how many days", "1")
  tab.click("Save step")
  expect row(tab, baker)[3] == "Thu, Mar 18 from Mon, Mar 22 No possible day"
  expect list_sizes(tab)[0] == 4
  choose(tab, baker, test_call, "Not needed")
  expect row(tab, baker)[3] == "Thu, Mar 18 from Mon, Mar 22 No possible day Not needed"
  expect list_sizes(tab)[0] == 3
}

test "a to-do item is made not needed with the keys, on a desk or a phone" {
  set_time_limit(120s)
  tab = open_grid(three_hearings())
  tab.resize(each(1440, 390), 800)
  tab.click("To do")
  item = css("#item-3-2")
  tab.press_in(item, "enter")
  for key in ["shift+tab", "space"] { tab.press(key) }
  expect tab.is_focused(role(:button, "Not needed"))
  tab.press("escape")
  expect tab.count(item) == 0 and tab.is_focused(css("#to-do"))
  expect saved(tab)?.choices.get((cruz, objection)) == false
}

test "a step that's only when asked for needs a completion or her choice, which outlasts the setting" {
  set_time_limit(120s)
  setting = "Only when asked for"
  tab = open_grid(three_hearings())
  expect tab.texts(css(".step-heading"))[2]
    == "Interpreter Due 5 court days before the hearing {setting}"
  expect tab.texts(css(".troubled .item"))
    == ["Objection Fri, Feb 12 Cruz Overdue", "Test call Mon, Feb 22 Cruz Overdue"]
  expect tab.texts(css(".upcoming .item"))
    == ["Notice Mon, Mar 8 Baker", "Objection ≈ Thu, Mar 11 Baker"]
  expect row(tab, baker)[2] == "Mon, Mar 15 Not needed"
  expect row(tab, adams)[2] == "Thu, Feb 25 Done Feb 22"
  choose(tab, baker, interpreter, "Needed")
  expect list_sizes(tab) == [2, 3]

  switch_setting(tab, "Interpreter", setting)
  expect row(tab, cruz)[2] == "Wed, Feb 17 Overdue" and list_sizes(tab) == [3, 3]
  switch_setting(tab, "Interpreter", setting)
  tab.reload()
  expect row(tab, cruz)[2] == "Wed, Feb 17 Not needed" and row(tab, baker)[2] == "Mon, Mar 15"
  expect list_sizes(tab) == [2, 3]
}

test "her choice wins over a completion, and can be made before the setting is on" {
  tab = open_grid(three_hearings())
  choose(tab, adams, interpreter, "Not needed")
  choose(tab, baker, test_call, "Needed")
  switch_setting(tab, "Test call", "Only when asked for")
  expect tab.texts(css(".unneeded .deadline"))
    == ["Thu, Feb 25", "Mon, Mar 15", "Wed, Feb 17", "Mon, Feb 22"]
}
