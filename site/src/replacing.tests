// Opening a backup, and the question that comes first.
import test_tabs { css }
import ./pages { open_file, open_grid }
import ./rules/docket { Docket }
import ./rules/helpers { two_steps }
import ./text/exports

with test_tabs

fn without_the_test_call() -> Docket {
  var docket = two_steps()
  docket.erase(two_steps().completions[1])
  docket
}

test "the question names the completion that an older backup lacks" {
  tab = open_grid(two_steps())
  open_file(tab, exports.backup(without_the_test_call()))
  expect tab.has_text(css("dialog"), "1 completion would be lost")
  expect tab.texts(css("dialog li")) == ["Adams, Test call, Feb 26"]
}
