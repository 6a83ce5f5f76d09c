import test_tabs { css }
import ./pages { add_closure, deadlines, open_grid }
import ./rules/helpers { adams, three_hearings, two_hearings }

with test_tabs

test "a closure moves the deadlines that are counted across it, until it's removed" {
  tab = open_grid()
  add_closure(tab, "Storm", "2027-03-18", "2027-03-19")
  expect tab.is_visible("Added Storm. 2 deadlines moved.")
  expect deadlines(tab, adams) == ["Fri, Mar 5", "Tue, Mar 2", "Wed, Mar 10", "Wed, Mar 17"]
  expect tab.texts(css(".closures li"))
    == ["Storm Thu, Mar 18 to Fri, Mar 19", "Repairs Fri, Mar 26"]

  tab.click("Remove Storm, Mar 18, 2027")
  expect deadlines(tab, adams) == ["Fri, Mar 5", "Tue, Mar 2", "Fri, Mar 12", "Fri, Mar 19"]
}

test "closing the day on which a step was done doesn't move that date" {
  tab = open_grid()
  add_closure(tab, "Snow", "2027-02-25")
  expect tab.count(css(".closures li")) == 2 and tab.is_visible("Done Feb 25")
}

test "a closure needs a name, and dates that make sense" {
  set_time_limit(120s)
  tab = open_grid()
  for (name, first, last, problem) in [
    ("", "2027-03-18", "", "Say what the court is closed for."),
    ("Storm", "", "2027-03-18", "Give the first day of the closure."),
    ("Storm", "2027-03-18", "2027-03-17", "The last day can't come before the first."),
    ("Storm", "2027-03-18", "2072-03-19", "One closure can last up to a year."),
    ("Storm", "1027-03-18", "", "Give a year from 1900 to 2199."),
  ] {
    add_closure(tab, name, first, last)
    expect tab.is_visible(problem)
  }

  // The field itself refuses a year that isn't written in full.
  add_closure(tab, "Storm", "0027-03-18")
  expect tab.is_disabled("Undo")
}

test "a closure can last 366 days, and no more" {
  tab = open_grid()
  add_closure(tab, "Rebuilding", "2028-01-01", "2029-01-01")
  expect tab.is_visible("One closure can last up to a year.")
  add_closure(tab, "Rebuilding", "2028-01-01", "2028-12-31")
  expect tab.is_visible("Added Rebuilding. 0 deadlines moved.")
}

test "a double click removes one closure, and not the next as well" {
  tab = open_grid()
  add_closure(tab, "Storm", "2027-03-18")
  tab.double_click("Remove Storm, Mar 18, 2027")
  expect tab.texts(css(".closures li")) == ["Repairs Fri, Mar 26"]
}

test "a closure that a backup lists twice is shown once" {
  var docket = two_hearings()
  docket.calendar.closures.push(docket.calendar.closures[0])
  tab = open_grid(docket)
  tab.click("Closures")
  expect tab.texts(css(".closures li")) == ["Repairs Fri, Mar 26"]
}

test "a half-filled closure is still there after a look at the to-do list" {
  tab = open_grid()
  tab.click("Closures")
  tab.type("Closed for", "Storm")
  tab.click("To do")
  tab.click("Closures")
  expect tab.value("Closed for") == "Storm"
}

test "a closure can't run on past 2199" {
  tab = open_grid(three_hearings())
  add_closure(tab, "Storm", "2199-12-31", "2200-01-01")
  expect tab.is_visible("Give a year from 1900 to 2199.") and tab.is_disabled("Undo")
}
