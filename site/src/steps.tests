import test_tabs { css, role }
import ./pages { cell_at, deadlines, open_grid, open_rules }
import ./rules/helpers { adams, baker, link_test, march, two_hearings }
import ./rules/rulebook { StepId }

with test_tabs

test "a new step is tried out, and then fills its column" {
  tab = open_grid()
  tab.click("Add step")
  tab.type("Name of the step", "Minutes")
  tab.type("Deadline: how many days", "3")
  tab.type("Deadline: kind of day", "calendar days")
  tab.type("Deadline: before or after", "after")
  tab.type("Deadline: roll", "later, to the next court day")
  expect tab.has_text(css(".trial"), "For Baker on Mar 4, this is due Mon, Mar 8")
  tab.click("Save step")
  expect tab.texts(cell_at(adams, StepId(5))) == ["Mon, Mar 29"]
}

test "a rule of no court days has a roll too, which its heading gives" {
  var docket = two_hearings()
  docket.move_hearing(adams, march(26))
  tab = open_grid(docket)
  open_rules(tab, "Link test")
  tab.type("Deadline: how many days", "0")
  tab.type("Deadline: roll", "later, to the next court day")
  tab.click("Save step")
  expect tab.texts(css(".step-heading .rule")).has("Due the same day as the hearing, rolls later")
  expect deadlines(tab, adams)[3] == "Mon, Mar 29"
}

test "saving a step as it was changes nothing" {
  tab = open_grid()
  for step in ["Notice", "Reply", "Booking", "Link test"] {
    open_rules(tab, step)
    tab.click("Save step")
  }

  expect tab.is_disabled("Undo")
}

test "a changed rule moves what counts from it, and a canceled one doesn't" {
  tab = open_grid()
  open_rules(tab, "Link test")
  tab.type("Deadline: how many days", "9")
  tab.click("Cancel")
  open_rules(tab, "Link test")
  expect tab.value("Deadline: how many days") == "2"
  tab.type("Deadline: how many days", "1")
  tab.click("Save step")
  expect deadlines(tab, adams) == ["Fri, Mar 5", "Tue, Mar 2", "Mon, Mar 15", "Mon, Mar 22"]
}

test "rules that leave no possible day are applied as written, and flagged" {
  tab = open_grid()
  open_rules(tab, "Link test")
  tab.type("Earliest date: how many days", "3")
  expect tab.has_text(css(".trial"), "It has no possible day in 1 hearing.")
  tab.click("Save step")
  expect tab.texts(cell_at(adams, link_test)) == ["Fri, Mar 19 from Mon, Mar 22 No possible day"]

  open_rules(tab, "Link test")
  tab.click("It has an earliest allowed date")
  tab.click("Save step")
  expect tab.texts(cell_at(adams, link_test)) == ["Fri, Mar 19"]
}

test "a half-filled step says what it lacks" {
  tab = open_grid()
  tab.click("Add step")
  tab.click("It has an earliest allowed date")
  for (field, text, problem) in [
    ("Name of the step", " ", "Give the step a name."),
    ("Name of the step", "notice ", "There's already a step called Notice."),
    ("Name of the step", "Minutes", "Say how many days to count to the deadline."),
    ("Deadline: how many days", "2", "Say how many days to count to the earliest date."),
  ] {
    tab.type(field, text)
    tab.click("Save step")
    expect tab.is_visible(problem)
  }
}

test "a circle is refused, and so is removing a step that another counts from" {
  tab = open_grid()
  open_rules(tab, "Notice")
  tab.type("Deadline: counted from", "Booking is done")
  tab.click("Save step")
  expect tab.has_text(role(:alert), "These rules count in a circle.")
  tab.click("Remove step")
  expect tab.is_visible("Reply counts from this step, so change that rule first.")
  tab.press("escape")

  open_rules(tab, "Booking")
  tab.click("Remove step")
  expect deadlines(tab, adams) == ["Fri, Mar 5", "Tue, Mar 2", "Fri, Mar 19"]
}

test "a column takes its dates with it to a new place" {
  tab = open_grid()
  tab.click("Columns")
  tab.press_in(
    css("[aria-label='Order of the columns'] li:first-of-type button:not(.end)"),
    "space",
  )
  for key in ["down", "down", "space"] { tab.press(key) }
  expect deadlines(tab, adams) == ["Tue, Mar 2", "Fri, Mar 12", "Fri, Mar 5", "Fri, Mar 19"]
}

test "a phone, which has no column headings, reaches the rules from the list of columns" {
  tab = open_grid()
  tab.resize(390, 800)
  tab.click("Columns")
  tab.click("Change the rules for Reply")
  expect tab.value("Deadline: how many days") == "3"
  expect not tab.overflows_horizontally(css("dialog"))
}

test "rules are tried out only on the open hearings" {
  var docket = two_hearings()
  docket.set_outcome(baker, :vacated)
  tab = open_grid(docket)
  open_rules(tab, "Link test")
  tab.type("Earliest date: how many days", "1")
  expect tab.texts(css(".trial")) == [
    "For Adams on Mar 23, this is due Fri, Mar 19 and allowed from Mon, Mar 22. It has no possible day in 1 hearing.",
  ]
}
