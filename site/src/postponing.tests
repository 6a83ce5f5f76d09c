import test_tabs { css }
import ./pages { cell_at, deadlines, findings, open_grid, retype, saved }
import ./rules/helpers { adams, baker, link_test, march, notice, two_steps }

with test_tabs

test "postponing reveals what's too old, and moves no completed date" {
  tab = open_grid()
  retype(tab, "Baker", "3/11")
  expect tab.is_visible("Postponed from Mar 4 to Mar 11")
  expect findings(tab) == ["Too old, and to be repeated: Link test"]
  expect tab.texts(css(".shifts li")) == [
    "Notice Done Feb 16 Due Mon, Feb 15 → Mon, Feb 22",
    "Reply Done Feb 18 Deadline stays Fri, Feb 19",
    "Booking Due Tue, Feb 23 → Tue, Mar 2",
    "Link test Repeat: done Feb 26 Due Tue, Mar 2 → Tue, Mar 9",
  ]
  expect tab.texts(css(".stale")) == ["Tue, Mar 9 from Thu, Mar 4 Repeat: done Feb 26"]

  tab.click("Undo")
  expect findings(tab) == [] and tab.count(css(".stale")) == 0
}

test "the planner, the report and the grid agree on a move across a closure" {
  tab = open_grid()
  tab.click("Move Adams")
  tab.type("New date", "3/30")
  planned = tab.texts(css(".shifts li"))
  expect planned == [
    "Notice Repeat: done Feb 25 Due Fri, Mar 5 → Fri, Mar 12",
    "Reply Due Tue, Mar 2 → ≈ Wed, Mar 17",
    "Booking Due Fri, Mar 12 → Thu, Mar 18",
    "Link test Due Fri, Mar 19 → Thu, Mar 25",
  ]

  tab.click("Move hearing")
  expect tab.texts(css(".shifts li")) == planned
  expect deadlines(tab, adams) == ["Fri, Mar 12", "≈ Wed, Mar 17", "Thu, Mar 18", "Thu, Mar 25"]
}

test "a step done on its earliest allowed day isn't too old" {
  tab = open_grid()
  retype(tab, "Baker", "3/5")
  expect findings(tab) == ["No completed step needs repeating.", "Already overdue: Booking"]
}

test "a repeated step keeps its first date on record" {
  tab = open_grid()
  retype(tab, "Baker", "3/8")
  tab.click(cell_at(baker, link_test))
  expect tab.texts(css(".trail .answer")) == ["7 Mon, Mar 1 Earliest allowed"]
  tab.click("Mark done again")
  expect tab.texts(css(".completions li")) == ["Done Fri, Feb 26 Too old", "Done Mon, Mar 1"]
  expect tab.texts(cell_at(baker, link_test)) == ["Thu, Mar 4 from Mon, Mar 1 Done Mar 1"]
}

test "a repeated step is reported again when a second postponement makes it too old" {
  tab = open_grid()
  retype(tab, "Baker", "3/8")
  tab.click(cell_at(baker, link_test))
  tab.click("Mark done again")

  tab.click("Move Baker")
  tab.click("Mar 11: 1 to repeat")
  tab.click("Move hearing")
  expect findings(tab) == ["Too old, and to be repeated: Link test"]
  expect tab.texts(css(".stale")) == ["Tue, Mar 9 from Thu, Mar 4 Repeat: done Mar 1"]
  tab.click("Close details")
  expect tab.texts(css(".troubled .item")) == ["Link test Tue, Mar 9 Baker Repeat: done Mar 1"]
}

test "a step that was already too old is still in the next move's report" {
  tab = open_grid()
  retype(tab, "Baker", "3/11")
  retype(tab, "Baker", "3/12")
  expect findings(tab) == ["Too old, and to be repeated: Link test"]
}

test "bringing a hearing forward can revive one step and squeeze out another" {
  tab = open_grid()
  retype(tab, "Baker", "3/11")
  retype(tab, "Baker", "3/2")
  expect tab.is_visible("Brought forward from Mar 11 to Mar 2")
  expect findings(tab) == [
    "No completed step needs repeating.",
    "No longer too old: Link test",
    "No possible day: Booking",
    "Already overdue: Booking",
    "Done too late: Notice",
  ]
  expect [".success", ".danger"].map(tone => tab.count(css(".findings {tone}"))) == [2, 3]
}

test "the planner shows what each day would cost" {
  tab = open_grid()
  tab.click("Move Baker")
  for label in [
    "Mar 5: nothing to repeat, 1 can't be on time",
    "Mar 9: 1 to repeat, 1 can't be on time",
    "Mar 16: 1 to repeat",
    "Mar 17: 2 to repeat, 1 can't be on time",  // The new notice would have been due on Feb 26.
    "Mar 18: 2 to repeat",
  ] {
    expect tab.is_visible(label)
  }

  // Six weeks have thirty weekdays, of which one is closed and one is the hearing's own.
  expect tab.count(css(".choice")) == 28
  tab.click("Later weeks")
  expect tab.is_visible("Apr 12 to May 23, 2027")
}

test "the planner changes nothing until the hearing is moved" {
  tab = open_grid()
  tab.click("Move Baker")
  tab.click("Mar 18: 2 to repeat")
  expect findings(tab) == ["Too old, and to be repeated: Notice and Link test"]
  tab.click("Cancel")
  expect tab.is_disabled("Undo")

  tab.click("Move Baker")
  expect tab.is_disabled("Move hearing")
  tab.type("New date", "June 5")
  expect tab.is_visible("May 31 to Jul 11, 2027")
    and tab.is_visible("The court is closed on Jun 5, 2027.")
  tab.type("New date", "June 7")
  tab.press("enter")
  expect tab.value("Date of Baker") == "Jun 7, 2027" and tab.count(css(".stale")) == 2
  expect tab.is_visible("Postponed from Mar 4 to Jun 7")
}

test "the planner warns of a day that would leave a step no room, though nothing is overdue" {
  tab = open_grid()
  tab.click("Move Adams")
  tab.click("Earlier weeks")
  expect tab.is_visible("Mar 12: nothing to repeat, 1 can't be on time")
  tab.click("Mar 11: nothing to repeat, 2 can't be on time")
  expect findings(tab)
    == ["No completed step needs repeating.", "No possible day: Booking", "Done too late: Notice"]
}

test "the planner warns of a day that would make a completed step late" {
  tab = open_grid()
  tab.click("Move Adams")
  tab.click("Earlier weeks")

  // The notice went out on February 25, and is due 17 days before the hearing.
  expect tab.is_visible("Mar 15: nothing to repeat")
  tab.click("Mar 12: nothing to repeat, 1 can't be on time")
  expect findings(tab) == ["No completed step needs repeating.", "Done too late: Notice"]
}

test "a step that a move has made late is red, in the grid and its details, and isn't to do" {
  tab = open_grid(two_steps())
  tab.type("Date of Adams", "3/1")
  tab.press("enter")
  tab.click("Close details")
  expect deadlines(tab, adams) == ["Mon, Feb 15", "Thu, Feb 25"]
  expect tab.texts(css(".step-cell .badge.danger")) == ["Done late, Feb 16", "Done late, Feb 26"]
  expect tab.texts(css(".troubled h2")) == ["Needs attention 0"]
  expect tab.count(css(".item", showing: "Adams")) == 0
  tab.click(cell_at(adams, notice))
  expect tab.count(css(".progress.danger")) == 1 and tab.count(css(".progress.success")) == 0
}

test "a day that's recorded again after a move is a second completion, and each says its date" {
  tab = open_grid(two_steps())
  retype(tab, "Adams", "3/5")
  tab.click(cell_at(adams, notice))
  tab.type("Done on", "2027-02-16")
  tab.click("Mark done again")
  expect tab.texts(css(".completions li"))
    == ["Done Tue, Feb 16, for the hearing on Mar 4", "Done Tue, Feb 16, for the hearing on Mar 5"]
  tab.click("Remove the record of Feb 16, 2027, for the hearing on Mar 4")
  expect saved(tab)?.completions.map(it => it.hearing_day) == [march(4), march(5)]
}
