// What a printout has, and what it leaves out. A page test has no sheets of paper, so those are
// read back by test/printing.mjs.
import test_tabs { css, open_tab, wait }
import ./pages { open_grid }
import ./rules/helpers { filled, march, two_hearings }

with test_tabs

test "a printout has the whole grid, and none of the controls" {
  tab = open_tab("/")
  tab.resize(960, 700)
  expect tab.is_visible("To do") and tab.is_visible("Add hearing")
  tab.set_printing(true)
  expect not tab.is_visible("To do") and not tab.is_visible("Add hearing")
  expect tab.count(css(".step-cell")) == 30 and not tab.overflows_horizontally(css(".deadlines"))
}

test "a printout says so if a search has left cases out" {
  tab = open_grid()
  tab.set_printing(true)
  expect tab.count(css(".step-cell")) == 8 and not tab.has_text(css(".grid"), "left out")
  tab.set_printing(false)
  tab.type("Find a case", "Baker")
  wait(1s)
  tab.set_printing(true)
  expect tab.count(css(".step-cell")) == 4
  expect tab.is_visible("A search for “Baker” has left out 1 hearing.")
}

test "each hearing is on the printout, or is counted there as left out" {
  set_time_limit(120s)
  (search, width) = each(("", 1440), ("Case 7", 1440), ("Case 7", 390), ("nobody", 1440))
  tab = open_grid(filled(two_hearings(), 80, march(23)))
  tab.resize(width, 800)
  tab.type("Find a case", search)
  wait(1s)
  tab.set_printing(true)
  missing = 80 - tab.count(css(".case"))
  expect missing == 0 or tab.has_text(css(".grid"), "has left out {missing} hearings.")
}
