import test_tabs { css, role }
import ./pages { cell_at, deadlines, open_grid, row, saved }
import ./rules/helpers {
  adams, baker, booking, link_test, march, notice, reply, three_hearings, two_hearings,
}

with test_tabs

test "a count of court days is explained day by day, in a list and on a calendar" {
  var docket = two_hearings()
  docket.move_hearing(adams, march(30))
  tab = open_grid(docket)
  tab.click(cell_at(adams, link_test))
  expect tab.texts(css(".trail li")) == [
    "Tue, Mar 30 The hearing",
    "1 Mon, Mar 29",
    "– Sun, Mar 28 Weekend, not counted",
    "– Sat, Mar 27 Weekend, not counted",
    "– Fri, Mar 26 Repairs, not counted",
    "2 Thu, Mar 25 Deadline",
  ]
  expect tab.texts(css(".square:has(.counted)")) == ["25 2", "29 1"]
  expect tab.texts(css(".square:has(.answer) .number")) == ["25"]
  expect tab.texts(css(".square.closed .number")) == ["26", "27", "28", "3", "4"]

  expect tab.texts(css(".edge")) == ["Deadline Thu, Mar 25", "Earliest allowed Tue, Mar 23"]
  tab.click(css("[role=tab]", showing: "Earliest allowed"))
  expect tab.texts(css(".trail .answer")) == ["7 Tue, Mar 23 Earliest allowed"]
}

test "a roll is explained" {
  tab = open_grid()
  tab.click(cell_at(adams, notice))
  expect tab.texts(css(".trail li"))[16..] == [
    "16 Sun, Mar 7 Weekend, still counted",
    "17 Sat, Mar 6 Weekend, so it rolls earlier",
    "Fri, Mar 5 Deadline",
  ]
}

test "marking a step done restarts the counts that follow from it" {
  tab = open_grid()
  tab.click(cell_at(adams, notice))
  tab.click("Remove the record of Feb 25, 2027")
  tab.click(cell_at(adams, reply))
  expect tab.texts(css(".trail li"))[0] == "Fri, Mar 5 Notice, if done on its deadline"
  expect deadlines(tab, adams)[1] == "≈ Wed, Mar 10"

  tab.click(cell_at(adams, notice))
  tab.click("Mark done")
  tab.click("Mark done again")
  expect tab.texts(css(".completions li")) == ["Done Mon, Mar 1"]
  tab.click(cell_at(adams, reply))
  expect tab.texts(css(".trail li"))[0] == "Mon, Mar 1 Notice was done"
  expect deadlines(tab, adams)[1] == "Thu, Mar 4"
}

test "removing one of a step's completions leaves the other" {
  (removed, kept) = each(("Feb 25", "Done Mon, Mar 1"), ("Mar 1", "Done Thu, Feb 25"))
  tab = open_grid()
  tab.click(cell_at(adams, notice))
  tab.click("Mark done again")
  tab.click("Remove the record of {removed}, 2027")
  expect tab.texts(css(".completions li")) == [kept]
}

test "a step with no possible day stands out, and its details say why" {
  var docket = two_hearings()
  docket.move_hearing(adams, march(11))
  tab = open_grid(docket)
  expect tab.texts(css(".conflict")) == ["Tue, Mar 2 from Wed, Mar 3 No possible day"]
  tab.click(cell_at(adams, booking))
  expect tab.has_text(
    css(".details"),
    "The earliest allowed date, Mar 3, is after the deadline, Mar 2.",
  )
}

test "only a projected date is said to rest on an unfinished step" {
  caveat = "≈ This date rests on a step that's still to be done, so it may change."
  var docket = two_hearings()
  docket.move_hearing(adams, march(30))
  tab = open_grid(docket)
  tab.click(cell_at(adams, reply))
  expect tab.is_visible(caveat)
  tab.click(cell_at(baker, reply))
  expect not tab.is_visible(caveat)
}

test "a step can't be done on a future or missing date, and the next cell starts afresh" {
  tab = open_grid()
  tab.click(cell_at(adams, reply))
  tab.type("Done on", "2027-03-02")
  tab.click("Mark done")
  expect tab.is_visible("A step can't be marked done on a day that hasn't come yet.")
  tab.type("Done on", "")
  tab.click("Mark done")
  expect tab.is_visible("Give the date on which it was done.") and tab.is_disabled("Undo")

  tab.click(cell_at(baker, booking))
  expect tab.value("Done on") == "2027-03-01"
  expect tab.texts(css(".progress")) == ["Overdue by 6 calendar days."]
}

test "the details close on Escape, and when their hearing is removed" {
  tab = open_grid()
  tab.click(cell_at(adams, reply))
  expect tab.is_visible("Close details")
  tab.press("escape")
  expect not tab.is_visible("Close details")
  tab.click(cell_at(adams, reply))
  tab.click("Remove Adams")
  expect not tab.is_visible("Close details")
}

test "on a phone, the details open in a sheet" {
  tab = open_grid()
  tab.resize(390, 800)
  expect not tab.overflows_horizontally(css("html"))
  tab.click(cell_at(adams, reply))
  expect tab.has_text(role(:dialog), "Due in 1 calendar day.")
}

test "a step can be done on the first day of 1900, but not before it or after 2199" {
  tab = open_grid(three_hearings())
  tab.click(cell_at(baker, notice))
  for date in ["1899-12-31", "2200-01-01"] {
    tab.type("Done on", date)
    tab.click("Mark done")
    expect tab.is_visible("Give the date on which it was done.") and saved(tab) == three_hearings()
  }

  tab.type("Done on", "1900-01-01")
  tab.click("Mark done")
  expect row(tab, baker)[..2] == ["Mon, Mar 8 Done Jan 1, 1900", "Thu, Jan 4, 1900 Overdue"]
}
