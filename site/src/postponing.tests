import test_tabs { BrowserTab, css }
import ./pages { cell_at, open_grid }
import ./rules/helpers { baker, link_test }

with test_tabs

fn retype(tab: BrowserTab, case: Str, date: Str) {
  tab.type("Date of {case}", date)
  tab.press("enter")
}

fn findings(tab: BrowserTab) -> List<Text> { tab.texts(css(".findings p")) }

test "postponing reveals what's too old, and moves no completed date" {
  tab = open_grid()
  retype(tab, "Baker", "3/11")
  expect tab.is_visible("Postponed from Mar 4 to Mar 11")
  expect findings(tab) == ["Too old, and to be repeated: Link test"]
  expect tab.texts(css(".shifts li")) == [
    "Notice Done Feb 16 Due Mon, Feb 15 → Mon, Feb 22",
    "Reply Done Feb 18 Deadline stays Fri, Feb 19",
    "Booking Due Tue, Feb 23 → Tue, Mar 2",
    "Link test Repeat: done Feb 26 Due Tue, Mar 2 → Tue, Mar 9",
  ]
  expect tab.texts(css(".stale")) == ["Tue, Mar 9 from Thu, Mar 4 Repeat: done Feb 26"]

  tab.click("Undo")
  expect findings(tab) == [] and tab.count(css(".stale")) == 0
}

test "a step done on its earliest allowed day isn't too old" {
  tab = open_grid()
  retype(tab, "Baker", "3/5")
  expect findings(tab) == ["No completed step needs repeating.", "Already overdue: Booking"]
}

test "a repeated step keeps its first date on record" {
  tab = open_grid()
  retype(tab, "Baker", "3/8")
  tab.click(cell_at(baker, link_test))
  expect tab.texts(css(".trail .answer")) == ["7 Mon, Mar 1 Earliest allowed"]
  tab.click("Mark done again")
  expect tab.texts(css(".completions li")) == ["Done Fri, Feb 26 Too old", "Done Mon, Mar 1"]
  expect tab.texts(cell_at(baker, link_test)) == ["Thu, Mar 4 from Mon, Mar 1 Done Mar 1"]
}

test "bringing a hearing forward can revive one step and squeeze out another" {
  tab = open_grid()
  retype(tab, "Baker", "3/11")
  retype(tab, "Baker", "3/2")
  expect tab.is_visible("Brought forward from Mar 11 to Mar 2")
  expect findings(tab) == [
    "No completed step needs repeating.",
    "No longer too old: Link test",
    "No possible day: Booking",
    "Already overdue: Booking",
  ]
}
