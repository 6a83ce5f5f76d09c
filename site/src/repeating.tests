// Steps that have to be repeated whenever their hearing moves.
import test_tabs { css, open_tab, role }
import ./pages {
  cell_at, findings, list_sizes, open_file, open_grid, retype, row, saved, switch_setting,
}
import ./rules/helpers { adams, baker, cruz, grid_without_settings, notice, three_hearings }

with test_tabs

const repeats = "Repeat whenever the hearing moves"

test "a notice for the old date is too old, until the hearing moves back" {
  set_time_limit(120s)
  tab = open_grid(three_hearings())
  at_first = row(tab, adams)
  tab.click("Move Adams")
  tab.click("Apr 1: 2 to repeat")
  tab.click("Move hearing")
  expect findings(tab) == ["Too old, and to be repeated: Notice and Test call"]
  expect row(tab, adams) == [
    "Thu, Mar 18 Repeat: done Feb 16",
    "≈ Tue, Mar 23 Done Feb 18",
    "Thu, Mar 25 Done Feb 22",
    "Tue, Mar 30 from Thu, Mar 25 Repeat: done Feb 26",
  ]
  tab.click(cell_at(adams, notice))
  expect tab.texts(css(".completions li")) == ["Done Tue, Feb 16, for the hearing on Mar 4 Too old"]
  expect tab.texts(css(".trail .answer")) == ["10 Thu, Mar 18 Deadline"]
  expect list_sizes(tab)[0] == 4

  tab.reload()
  retype(tab, "Adams", "3/4")
  expect row(tab, adams) == at_first
  expect findings(tab).has("No longer too old: Notice and Test call")
}

test "the same day can be recorded again for the new date, and removed by itself" {
  tab = open_grid(three_hearings())
  tab.click(cell_at(baker, notice))
  tab.click("Mark done")
  retype(tab, "Baker", "3/29")
  expect row(tab, baker)[..2] == ["Mon, Mar 15 Repeat: done Mar 1", "≈ Thu, Mar 18"]
  tab.click(cell_at(baker, notice))
  tab.click("Mark done again")
  expect row(tab, baker)[..2] == ["Mon, Mar 15 Done Mar 1", "Thu, Mar 4"]
  expect tab.texts(css(".completions li")) == [
    "Done Mon, Mar 1, for the hearing on Mar 22 Too old",
    "Done Mon, Mar 1, for the hearing on Mar 29",
  ]
  tab.click("Remove the record of Mar 1, 2027, for the hearing on Mar 29")
  expect row(tab, baker)[0] == "Mon, Mar 15 Repeat: done Mar 1"
}

test "a grid or backup from before steps had settings opens as it was, and remembers its dates" {
  set_time_limit(120s)
  tab = open_tab("/")
  tab.resize(1440, 900)
  if each("grid", "backup") == "grid" {
    tab.store(:unsent, "docket", grid_without_settings)
    tab.reload()
  } else {
    open_file(tab, grid_without_settings)
    tab.click("Replace")
  }

  expect list_sizes(tab) == [3, 3] and tab.count(css(".setting")) == 0
  retype(tab, "Adams", "4/1")
  expect row(tab, adams)[0] == "Thu, Mar 18 Done Feb 16"
  switch_setting(tab, "Notice", repeats)
  expect row(tab, adams)[0] == "Thu, Mar 18 Repeat: done Feb 16"
  expect row(tab, cruz)[0] == "Wed, Feb 10 Done Feb 9"
  tab.click(cell_at(adams, notice))
  expect tab.has_text(css(".progress"), "Done on Feb 16 for the hearing on Mar 4")
  expect saved(tab)?.completions == three_hearings().completions
}

test "a new step can repeat, which its heading says, and on a phone the list of columns" {
  tab = open_grid()
  tab.click("Add step")
  tab.type("Name of the step", "Minutes")
  tab.type("Deadline: how many days", "3")
  expect tab.has_text(css("dialog"), "never gets too old")
  tab.click(role(:checkbox, repeats))
  expect not tab.has_text(css("dialog"), "never gets too old")
  tab.click("Save step")
  expect tab.texts(css(".step-heading:has(.setting)"))
    == ["Minutes Due 3 court days before the hearing {repeats}"]
  tab.resize(390, 800)
  tab.click("Columns")
  expect tab.texts(css(".step:has(.setting)"))
    == ["Minutes Due 3 court days before the hearing {repeats}"]
}
