// The keyboard's way into a cell's details, and back out.
import test_tabs { BrowserTab, css }
import ./pages { cell_at, open_grid, saved }
import ./rules/docket { Docket }
import ./rules/helpers { baker, march, notice, test_call, two_steps }

with test_tabs

fn long_grid() -> Docket {
  var docket = two_steps()
  for number in 3..=300 { docket.add_hearing("Case {number}", march(36)) }
  docket
}

fn hold(tab: BrowserTab, key: Str) {
  tab.key_down(key)
  for _ in 0..3 { tab.key_repeat(key) }
  tab.key_up(key)
}

fn item(showing: Str) -> Text { css(".item", showing: showing) }

test "among 300 hearings, a deadline is opened, marked done and left with the keys" {
  set_time_limit(120s)
  tab = open_grid(long_grid())
  tab.focus("Date of Baker")
  for _ in 0..2 { tab.press("tab") }
  expect tab.is_focused(cell_at(baker, notice))
  hold(tab, "enter")
  expect tab.is_focused("Done on") and saved(tab) == long_grid()
  tab.press("enter")
  expect tab.texts(cell_at(baker, notice)) == ["Mon, Mar 8 Done Mar 1"]
  tab.press("escape")
  expect not tab.is_visible("Close details")
  tab.press("right")
  expect tab.is_focused(cell_at(baker, test_call))
}

test "the keyboard goes back to a to-do item, or to the list once the item has left it" {
  tab = open_grid(two_steps())
  tab.press_in(item("Baker"), "enter")
  expect tab.is_focused("Done on")
  tab.press("escape")
  expect tab.is_focused(item("Baker"))
  for key in ["enter", "enter", "escape"] { tab.press(key) }
  expect tab.texts(cell_at(baker, notice)) == ["Mon, Mar 8 Done Mar 1"]
  expect tab.count(item("Baker")) == 0 and tab.is_focused(css("#to-do"))
}

test "every way in and out of the details takes the keyboard along, and records nothing" {
  set_time_limit(120s)
  (width, is_item) = (each(1440, 390), each(false, true))
  tab = open_grid(two_steps())
  tab.resize(width, 800)
  if is_item { tab.click("To do") }
  opener = if is_item { item("Baker") } else { cell_at(baker, notice) }
  tab.focus(opener)
  for key in ["enter", "space"] {
    for way_out in ["escape", "enter", "space", "click"] {
      hold(tab, key)
      expect tab.is_focused("Done on")
      if way_out is "enter" | "space" { tab.focus("Close details") }
      if way_out == "click" { tab.click("Close details") } else { hold(tab, way_out) }
      expect not tab.is_visible("Close details") and tab.is_focused(opener)
      expect saved(tab) == two_steps()
    }
  }
}
