import test_tabs { css, open_blank_tab, open_tab, role }
import ./pages { cell_at, deadlines, list_sizes, open_grid, row, saved }
import ./rules/docket { HearingId }
import ./rules/helpers { adams, baker, notice, reply, three_hearings }

with test_tabs

const adams_deadlines: List<Text> = ["Fri, Mar 5", "Tue, Mar 2", "Fri, Mar 12", "Fri, Mar 19"]

test "a new hearing gets its deadlines, and is there after a reload" {
  tab = open_grid()
  tab.type("Find a case", "Baker")
  tab.type("New case", "Cruz")
  tab.type("New hearing date", "3/30")
  expect tab.is_visible("Tuesday, Mar 30, 2027")
  tab.press("enter")
  expect tab.value("New case") == "" and tab.is_focused("New case")
  expect tab.count(css(".step-cell")) == 12

  tab.reload()
  expect deadlines(tab, HearingId(3))
    == ["Fri, Mar 12", "≈ Wed, Mar 17", "Thu, Mar 18", "Thu, Mar 25"]
}

test "a hearing needs a name and a real date" {
  tab = open_grid()
  tab.click("Add hearing")
  expect tab.is_visible("Give the case a name or a number.")
  tab.type("New case", "Cruz")
  tab.type("New hearing date", "2/30")
  tab.click("Add hearing")
  expect tab.has_text(role(:alert), "“2/30” isn't a date.")
  expect tab.value("New case") == "Cruz" and tab.is_disabled("Undo")
}

test "pasted rows are added all together, or not at all" {
  tab = open_grid()
  tab.paste("New case", "Cruz\t3/30/2027\nDiaz\tsoon\n")
  expect tab.is_visible("Nothing was added, since row 2 isn't a case and then a date.")
  tab.paste("New case", "Cruz\t3/30/2027\n\nDiaz\tApr 6\n")
  expect tab.value("Date of Diaz") == "Apr 6, 2027" and tab.count(css(".step-cell")) == 16
  tab.click("Undo")
  expect tab.count(css(".step-cell")) == 8
}

test "retyping a date recalculates its row, and can be undone and redone" {
  tab = open_grid()
  tab.type("Date of Adams", "mar 24")
  tab.press("enter")
  moved: List<Text> = ["Fri, Mar 5", "Tue, Mar 2", "Mon, Mar 15", "Mon, Mar 22"]
  expect deadlines(tab, adams) == moved
  tab.click("Undo")
  expect deadlines(tab, adams) == adams_deadlines
  tab.press_in("Redo", "ctrl+shift+z")
  expect deadlines(tab, adams) == moved
  tab.press_in("Undo", "ctrl+z")
  expect deadlines(tab, adams) == adams_deadlines
}

test "a mistyped date or a blank name is put back" {
  tab = open_grid()
  tab.type("Date of Adams", "3/32")
  tab.type("Name of Adams", " ")
  tab.press("enter")
  expect tab.value("Date of Adams") == "Mar 23, 2027" and tab.value("Name of Adams") == "Adams"
  expect tab.has_text(css(".toast"), "“3/32” isn't a date.")
}

test "a hearing on a closed day is pointed out, and stays there" {
  tab = open_grid()
  expect not tab.is_visible("Court is closed")
  tab.type("Date of Adams", "3/26")
  tab.press("enter")
  expect tab.value("Date of Adams") == "Mar 26, 2027" and tab.is_visible("Court is closed")
}

test "a removed hearing comes back with its completed steps" {
  tab = open_grid()
  tab.click("Remove Baker")
  expect deadlines(tab, baker) == []
  tab.click("Undo")
  expect tab.is_visible("Done Feb 26")
}

test "two tabs share the grid, and neither can undo the other's work" {
  first = open_grid()
  second = open_tab("/")
  first.type("Name of Adams", "Adams v. Lee")
  first.press("enter")
  second.click("Remove Baker")
  expect deadlines(first, baker) == [] and first.is_disabled("Undo")
  expect second.value("Name of Adams v. Lee") == "Adams v. Lee"
}

test "dates can be typed straight down the rows" {
  tab = open_grid()
  tab.focus("Date of Adams")
  for key in ["4", "/", "6", "enter", "4", "/", "7", "enter"] { tab.press(key) }
  expect tab.value("Date of Adams") == "Apr 6, 2027" and tab.value("Date of Baker") == "Apr 7, 2027"
}

test "the arrows move among the cells, in the order that's showing" {
  tab = open_grid()
  tab.click("Hearing")
  tab.press_in(cell_at(baker, notice), "down")
  tab.press("right")
  expect tab.is_focused(cell_at(adams, reply))
  tab.press("enter")
  expect tab.is_visible("Adams, hearing on Tue, Mar 23")
}

test "a clerk who writes the day first is read that way" {
  tab = open_blank_tab()
  tab.set_language("en-GB")
  tab.visit("/")
  tab.type("New hearing date", "6/4")
  expect tab.is_visible("Tuesday, Apr 6, 2027")
}

test "a clerk who writes the year first is read that way" {
  tab = open_blank_tab()
  tab.set_language("en-ZA")
  tab.visit("/")
  for typed in ["27/03/15", "15 Mar 27", "15/03/2027"] {
    tab.type("New hearing date", typed)
    expect tab.is_visible("Monday, Mar 15, 2027")
  }
}

test "rows that are pasted twice are added twice, and each paste is one step for Undo" {
  tab = open_grid(three_hearings())
  for _ in 0..2 { tab.paste("New case", "Lee\t3/9\nKim\t3/25") }
  hearings = saved(tab)?.hearings else []
  expect hearings.map(it => it.name) == ["Adams", "Baker", "Cruz", "Lee", "Kim", "Lee", "Kim"]
  expect hearings[3..].map(it => row(tab, it.id)[0])
    == ["Tue, Feb 23 Overdue", "Thu, Mar 11", "Tue, Feb 23 Overdue", "Thu, Mar 11"]
  expect tab.count(css(".case")) == 7 and list_sizes(tab) == [6, 6]
  tab.click("Undo")
  expect tab.count(css(".case")) == 5
}
