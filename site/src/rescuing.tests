// A saved grid that can't be read is kept within the clerk's reach.
import json
import test_tabs { BrowserTab, css, open_tab }
import ./rules/helpers { two_steps }

with test_tabs

fn cut_text() -> Text {
  whole = json.encode(two_steps())
  whole[..whole.size - 20]
}

fn open_damaged(text: Str = cut_text()) -> BrowserTab {
  tab = open_tab("/")
  tab.store(:unsent, "docket", text)
  tab.reload()
  tab
}

fn is_warned(tab: BrowserTab) -> Bool { tab.has_text(css("body"), "can't be read") }

test "the warning outlasts the first edit" {
  tab = open_damaged()
  expect is_warned(tab)
  tab.click("Keep this one")
  expect is_warned(tab)
}
