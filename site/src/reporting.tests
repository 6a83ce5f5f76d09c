// Every move shows its report, in a window of any width.
import test_tabs { css, wait }
import ./pages { enter_order, findings, open_grid, retype }
import ./rules/helpers { baker, notice, three_hearings }

with test_tabs

const adams_findings: List<Text> = [
  "Too old, and to be repeated: Notice and Test call",
  "Already overdue: Notice",
]

test "a move that's made with Enter shows its report, which stays" {
  set_time_limit(120s)
  width = each(390, 700, 850, 899, 900)
  tab = open_grid(three_hearings())
  tab.resize(width, 1024)
  retype(tab, "Adams", "3/9")
  wait(5s)
  expect findings(tab) == adams_findings
  tab.press("escape")
  expect findings(tab).is_empty() and tab.count(css("#grid :focus")) == 1

  enter_order(tab, baker, notice, "2027-03-10")
  tab.click("Close details")
  retype(tab, "Baker", "3/29")
  expect findings(tab).last() == "Set by order, and not moved: Notice"
  if width < 900 { tab.press("escape") }
  expect tab.is_focused("Date of Cruz")
}
