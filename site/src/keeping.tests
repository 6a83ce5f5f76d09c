import json
import test_tabs { css, open_tab, role, wait }
import ./pages { open_file, open_grid, save_backup, saved }
import ./rules/helpers { two_hearings }

with test_tabs

test "starting one's own grid leaves none of the example's rules or closures" {
  tab = open_tab("/")
  tab.click("Start my own grid")
  tab.click("Cancel")
  expect tab.count(css(".step-heading")) == 5
  tab.click("Start my own grid")
  tab.click("Clear it all")
  tab.reload()
  expect tab.count(css(".step-heading")) == 0 and tab.is_visible("Add the first step")
  expect tab.is_visible("No hearings yet.") and tab.is_visible("Nothing else is due.")
  tab.click("Closures")
  expect tab.is_visible("No closures yet.")
}

test "the example stays labeled until the clerk adopts it" {
  tab = open_tab("/")
  tab.click("Remove Estate of Okafor")
  tab.reload()
  expect tab.is_visible("This is an example.")
  tab.click("Keep this one")
  expect not tab.is_visible("This is an example.") and tab.count(css(".step-cell")) == 25
}

test "a backup carries the grid to another browser" {
  office = open_grid()
  file = save_backup(office)
  expect file.name == "deadlines-2027-03-01.json"

  home = open_tab("/", browser: "home")
  open_file(home, file.body)
  home.click("Replace")
  expect home.texts(css(".step-cell")) == office.texts(css(".step-cell"))
  home.click("Undo")
  expect home.is_visible("This is an example.")
}

test "the grid can be saved as a spreadsheet" {
  tab = open_grid()
  tab.click("File")
  tab.click("Save as a spreadsheet")
  file = tab.downloads()[0]
  expect file.name == "deadlines-2027-03-01.csv"
  expect file.body.replace(`"`, "")
    .contains("Baker,2027-03-04,Booking,2027-02-22,2027-02-23,,Overdue")
}

test "a file that isn't a backup changes nothing" {
  tab = open_grid()
  open_file(tab, "Case,Hearing")
  expect tab.is_visible("That file isn't a backup from this page, so nothing was changed.")
  expect tab.count(css(".step-cell")) == 8
}

test "the page says so when its saved grid can't be read" {
  tab = open_tab("/")
  tab.store(:unsent, "docket", "damaged")
  tab.reload()
  expect tab.has_text(role(:alert), "can't be read")
}

test "a warning stays up for as long as the grid isn't saved" {
  (width, height) = each((1440, 900), (390, 800))
  tab = open_grid()
  tab.resize(width, height)
  tab.set_storage_full(true)
  tab.click("Remove Baker")
  wait(1m)
  if tab.is_visible("Dismiss") { tab.click("Dismiss") }
  tab.click("Remove Adams")
  tab.click("Closures")
  expect tab.has_text(css("body"), "couldn't be saved")

  tab.set_storage_full(false)
  tab.click("Undo")
  expect not tab.has_text(css("body"), "couldn't be saved") and saved(tab)?.hearings.size == 1
}

test "a backup can be opened in place of a grid that can't be read" {
  tab = open_tab("/")
  tab.store(:unsent, "docket", "damaged")
  open_file(tab, json.encode(two_hearings()))
  tab.click("Replace")
  tab.reload()
  expect tab.count(css(".step-cell")) == 8
}

test "what's typed in either form outlasts another section, and the turn of a tablet" {
  set_time_limit(120s)
  fields: List<(Text, Text, Text)> = [
    ("Grid", "New case", "Cruz"),
    ("Grid", "New hearing date", "3/30"),
    ("Closures", "Closed for", "Storm"),
    ("Closures", "First day", "2027-03-18"),
    ("Closures", "Last day, if several", "2027-03-19"),
  ]
  tab = open_grid()
  tab.resize(820, 1180)
  for (section, field, text) in fields {
    tab.click(section)
    tab.type(field, text)
  }

  tab.click("To do")
  tab.resize(1180, 820)
  tab.click("Closures")
  expect fields.map(it => tab.value(it.1)) == fields.map(it => it.2)
}

test "nothing that's clicked or typed at random breaks the page" {
  set_time_limit(120s)
  open_tab("/").run_random_steps(80)
}
