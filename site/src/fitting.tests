// The grid can be read and clicked in a window of any width.
import test_tabs { css }
import ./pages { open_grid, saved }
import ./rules/helpers { three_hearings }

with test_tabs

test "on an upright tablet, a click on a deadline opens its details and removes nothing" {
  tab = open_grid(three_hearings())
  tab.resize(768, 1024)
  tab.point_at(css("[data-cell='1-4'] .deadline"), 10.0, 8.0)
  tab.pointer_down()
  tab.pointer_up()
  expect tab.texts(css(".details hgroup")) == ["Test call Adams, hearing on Thu, Mar 4"]
  expect saved(tab) == three_hearings()
}
