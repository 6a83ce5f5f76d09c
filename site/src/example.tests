import test_tabs { css, open_blank_tab, open_tab, wait }
import ./pages { findings, retype }
import ./rules/helpers { march }

test "on any day of the week, the example has one of each kind of trouble" {
  today = march(each(1..=7))
  example = docket(today)
  cells = example.hearings.flat_map(hearing => example.schedule(hearing).cells.values())
  expect cells.count(cell => cell.has_conflict()) == 1
  expect cells.count(cell => cell.needs_repeating()) == 1
  expect cells.count(cell => cell.is_overdue(today)) == 1
  expect example.completions.all(completion => completion.day <= today)
}

test "starting one's own grid leaves none of the example's rules or closures" with test_tabs {
  tab = open_tab("/")
  tab.click("Start my own grid")
  tab.click("Cancel")
  expect tab.count(css(".step-heading")) == 5
  tab.click("Start my own grid")
  tab.click("Clear it all")
  tab.reload()
  expect tab.count(css(".step-heading")) == 0 and tab.is_visible("Add the first step")
  expect tab.is_visible("No hearings yet.") and tab.is_visible("Nothing else is due.")
  tab.click("Closures")
  expect tab.is_visible("No closures yet.")
}

test "the example stays labeled until the clerk adopts it" with test_tabs {
  tab = open_tab("/")
  tab.click("Remove Estate of Okafor")
  tab.reload()
  expect tab.is_visible("This is an example.")
  tab.click("Keep this one")
  expect not tab.is_visible("This is an example.") and tab.count(css(".step-cell")) == 25
}

test "the worked example in README.md runs as shown, on any day and at any width" with test_tabs {
  set_time_limit(120s)
  (days_on, width, language) = each((0, 1440, "en-US"), (307, 390, "en-GB"), (9000, 850, "en-ZA"))
  tab = open_blank_tab()
  tab.set_language(language)
  wait(days_on * 24h)
  tab.visit("/")
  tab.resize(width, 900)
  for target in ["Start my own grid", "Clear it all", "Add step"] { tab.click(target) }
  tab.type("Name of the step", "Connection test")
  tab.type("Deadline: how many days", "2")
  tab.click("It has an earliest allowed date")
  tab.type("Earliest date: how many days", "7")
  tab.type("Earliest date: kind of day", "calendar days")
  tab.click("Save step")

  cell = css(".step-cell")
  tab.type("New case", "Adams")
  tab.type("New hearing date", "Mar 10, 2025")
  tab.click("Add hearing")
  expect tab.texts(cell) == ["Thu, Mar 6, 2025 from Mon, Mar 3, 2025 Overdue"]

  tab.click(cell)
  expect tab.texts(css(".trail li"))[..2]
    == ["Mon, Mar 10, 2025 The hearing", "– Sun, Mar 9, 2025 Weekend, not counted"]
  tab.type("Done on", "2025-03-04")
  for target in ["Mark done", "Close details"] { tab.click(target) }
  expect tab.texts(cell) == ["Thu, Mar 6, 2025 from Mon, Mar 3, 2025 Done Mar 4, 2025"]

  retype(tab, "Adams", "Mar 24, 2025")
  expect findings(tab)[0] == "Too old, and to be repeated: Connection test"
  tab.click("Close details")
  expect tab.texts(cell)
    == ["Thu, Mar 20, 2025 from Mon, Mar 17, 2025 Repeat: done Mar 4, 2025 Overdue"]
}
