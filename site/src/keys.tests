// The keyboard's way into a cell's details, and back out.
import test_tabs { css, open_tab }
import ./pages { cell_at, hold_key, open_grid, saved }
import ./rules/docket { Docket }
import ./rules/helpers { adams, baker, filled, march, notice, test_call, two_steps }

with test_tabs

fn long_grid() -> Docket { filled(two_steps(), 300, march(36)) }

fn item(showing: Str) -> Text { css(".item", showing: showing) }

test "among 300 hearings, a deadline is opened, marked done and left with the keys" {
  set_time_limit(120s)
  tab = open_grid(long_grid())
  tab.focus("Date of Baker")
  for _ in 0..2 { tab.press("tab") }
  expect tab.is_focused(cell_at(baker, notice))
  hold_key(tab, "enter")
  expect tab.is_focused("Done on") and saved(tab) == long_grid()
  tab.press("enter")
  expect tab.texts(cell_at(baker, notice)) == ["Mon, Mar 8 Done Mar 1"]
  tab.press("escape")
  expect not tab.is_visible("Close details")
  tab.press("right")
  expect tab.is_focused(cell_at(baker, test_call))
}

test "the keyboard goes back to a to-do item, or to the list once the item has left it" {
  tab = open_grid(two_steps())
  tab.press_in(item("Baker"), "enter")
  expect tab.is_focused("Done on")
  tab.press("escape")
  expect tab.is_focused(item("Baker"))
  for key in ["enter", "enter", "escape"] { tab.press(key) }
  expect tab.texts(cell_at(baker, notice)) == ["Mon, Mar 8 Done Mar 1"]
  expect tab.count(item("Baker")) == 0 and tab.is_focused(css("#to-do"))
}

test "every way in and out of the details takes the keyboard along, and records nothing" {
  set_time_limit(120s)
  (width, is_item) = (each(1440, 390), each(false, true))
  tab = open_grid(two_steps())
  tab.resize(width, 800)
  if is_item { tab.click("To do") }
  opener = if is_item { item("Baker") } else { cell_at(baker, notice) }
  tab.focus(opener)
  for key in ["enter", "space"] {
    for way_out in ["escape", "enter", "space", "click"] {
      hold_key(tab, key)
      expect tab.is_focused("Done on")
      if way_out is "enter" | "space" { tab.focus("Close details") }
      if way_out == "click" { tab.click("Close details") } else { hold_key(tab, way_out) }
      expect not tab.is_visible("Close details") and tab.is_focused(opener)
      expect saved(tab) == two_steps()
    }
  }
}

test "a click on a deadline leaves the keyboard in the grid, and Enter then goes to its details" {
  tab = open_grid(two_steps())
  tab.click(cell_at(baker, notice))
  expect tab.is_visible("Done on") and tab.is_focused(cell_at(baker, notice))
  hold_key(tab, "enter")
  expect tab.is_focused("Done on") and saved(tab) == two_steps()
}

test "the keyboard goes back to the deadline whose details were opened last" {
  tab = open_grid(two_steps())
  tab.press_in(item("Baker"), "enter")
  tab.click(cell_at(adams, notice))
  tab.press("down")
  tab.press("left")
  expect tab.is_focused("Date of Baker")
  tab.press("escape")
  expect tab.is_focused(cell_at(adams, notice))
}

test "a click on a to-do item doesn't leave the keyboard nowhere" {
  tab = open_grid(two_steps())
  tab.click(item("Baker"))
  expect tab.is_focused("Close details")
  tab.press("enter")
  expect tab.is_focused(item("Baker")) and saved(tab) == two_steps()
}

test "the keyboard goes back to a deadline that has been scrolled far out of view" {
  set_time_limit(120s)
  tab = open_grid(long_grid())
  tab.press_in(cell_at(baker, notice), "enter")
  for _ in 0..3 { tab.scroll_by(css(".deadlines"), 0.0, 1000000.0) }
  expect tab.count(cell_at(baker, notice)) == 0
  tab.press("escape")
  expect tab.is_focused(cell_at(baker, notice))
}

test "the keyboard goes back to an item far down a long to-do list" {
  set_time_limit(120s)
  tab = open_grid(filled(two_steps(), 300, march(22)))
  tab.resize(each(1440, 390), 800)
  tab.click("To do")
  for _ in 0..3 { tab.scroll_by(css(".section"), 0.0, 1000000.0) }
  tab.press_in(item("Case 290"), "enter")
  tab.press("escape")
  expect tab.is_focused(item("Case 290"))
  for key in ["enter", "enter", "escape"] { tab.press(key) }
  expect tab.is_focused(css("#to-do")) and tab.is_visible(item("Case 291"))
}

test "Escape doesn't save a half-typed name or date by taking the keyboard from it" {
  field = each("Name of Baker", "Date of Baker")
  tab = open_grid(two_steps())
  tab.click(cell_at(baker, notice))
  tab.type(field, "3/2")
  tab.press("escape")
  expect not tab.is_visible("Close details") and tab.is_focused(field)
  expect saved(tab) == two_steps()
}

test "the keyboard isn't lost when what opened the details has gone" {
  set_time_limit(120s)
  (opener, fallback) = each((cell_at(baker, notice), "#grid"), (item("Baker"), "#to-do"))
  (mine, other) = (open_grid(two_steps()), open_tab("/"))
  mine.press_in(opener, "enter")
  other.click("Remove Baker")
  expect mine.is_focused(css(fallback))
}

test "details that close by themselves don't take the keyboard from other work" {
  (mine, other) = (open_grid(two_steps()), open_tab("/"))
  mine.click(cell_at(baker, notice))
  mine.type("New case", "Cru")
  other.click("Remove Baker")
  expect not mine.is_visible("Close details") and mine.is_focused("New case")
}

test "the keyboard finds its way back after a tablet is turned" {
  set_time_limit(120s)
  (from, to, opener, back) = each(
    (1180, 820, cell_at(baker, notice), cell_at(baker, notice)),
    (820, 1180, cell_at(baker, notice), cell_at(baker, notice)),
    (1180, 820, item("Baker"), css("#grid")),
  )
  tab = open_grid(two_steps())
  tab.resize(from, 800)
  tab.press_in(opener, "enter")
  tab.resize(to, 800)
  tab.press("escape")
  expect tab.is_focused(back)
}
