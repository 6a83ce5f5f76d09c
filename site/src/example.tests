import test_tabs { css, open_tab }
import ./rules/helpers { march }

test "on any day of the week, the example has one of each kind of trouble" {
  today = march(each(1..=7))
  example = docket(today)
  cells = example.hearings.flat_map(hearing => example.schedule(hearing).cells.values())
  expect cells.count(cell => cell.has_conflict()) == 1
  expect cells.count(cell => cell.needs_repeating()) == 1
  expect cells.count(cell => cell.is_overdue(today)) == 1
  expect example.completions.all(completion => completion.day <= today)
}

test "starting one's own grid leaves none of the example's rules or closures" with test_tabs {
  tab = open_tab("/")
  tab.click("Start my own grid")
  tab.click("Cancel")
  expect tab.count(css(".step-heading")) == 5
  tab.click("Start my own grid")
  tab.click("Clear it all")
  tab.reload()
  expect tab.count(css(".step-heading")) == 0 and tab.is_visible("Add the first step")
  expect tab.is_visible("No hearings yet.") and tab.is_visible("Nothing else is due.")
  tab.click("Closures")
  expect tab.is_visible("No closures yet.")
}

test "the example stays labeled until the clerk adopts it" with test_tabs {
  tab = open_tab("/")
  tab.click("Remove Estate of Okafor")
  tab.reload()
  expect tab.is_visible("This is an example.")
  tab.click("Keep this one")
  expect not tab.is_visible("This is an example.") and tab.count(css(".step-cell")) == 25
}
