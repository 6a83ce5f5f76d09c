// The clerk's grid is kept in files and in the browser, or else she's told that it isn't.
import test_tabs { css, open_tab, wait }
import ./pages { open_file, open_grid, save_backup, saved }

with test_tabs

test "a backup carries the grid to another browser" {
  office = open_grid()
  file = save_backup(office)
  expect file.name == "deadlines-2027-03-01.json"

  home = open_tab("/", browser: "home")
  open_file(home, file.body)
  home.click("Replace")
  expect home.texts(css(".step-cell")) == office.texts(css(".step-cell"))
  home.click("Undo")
  expect home.is_visible("This is an example.")
}

test "the grid can be saved as a spreadsheet" {
  tab = open_grid()
  tab.click("File")
  tab.click("Save as a spreadsheet")
  file = tab.downloads()[0]
  expect file.name == "deadlines-2027-03-01.csv"
  expect file.body.replace(`"`, "")
    .contains("Baker,2027-03-04,Booking,2027-02-22,2027-02-23,,Overdue")
}

test "a warning stays up for as long as the grid isn't saved" {
  (width, height) = each((1440, 900), (390, 800))
  tab = open_grid()
  tab.resize(width, height)
  tab.set_storage_full(true)
  tab.click("Remove Baker")
  wait(1m)
  if tab.is_visible("Dismiss") { tab.click("Dismiss") }
  tab.click("Remove Adams")
  tab.click("Closures")
  expect tab.has_text(css("body"), "couldn't be saved")

  tab.set_storage_full(false)
  tab.click("Undo")
  expect not tab.has_text(css("body"), "couldn't be saved") and saved(tab)?.hearings.size == 1
}

test "coming back to a tab doesn't drop the edits that it couldn't save" {
  tab = open_grid()
  tab.set_storage_full(true)
  tab.paste("New case", "Cruz\t3/30")
  tab.hide()
  tab.show()
  expect tab.is_visible("Date of Cruz") and tab.is_enabled("Undo")
}
