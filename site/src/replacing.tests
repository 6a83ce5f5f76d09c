// Opening a backup, and the question that comes first.
import test_tabs { BrowserTab, css, open_tab, wait }
import ./pages { cell_at, open_file, open_grid, save_backup, save_elsewhere, saved }
import ./rules/docket { Docket, HearingId }
import ./rules/helpers { adams, baker, march, mark_done, notice, test_call, two_steps }
import ./text/exports

with test_tabs

const offer = "Save a backup of this grid"
const changed = "Another tab has changed what would be lost."

fn without_the_test_call() -> Docket {
  var docket = two_steps()
  docket.erase(two_steps().completions[1])
  docket
}

fn with_bakers_notice(day: Int = 1) -> Docket {
  var docket = two_steps()
  mark_done(edit docket, baker, notice, march(day))
  docket
}

fn mark_notice(tab: BrowserTab, hearing: HearingId, date: Str) {
  tab.click(cell_at(hearing, notice))
  tab.type("Done on", date)
  tab.click("Mark done")
}

// All that the question says before it describes the backup.
fn cost(tab: BrowserTab) -> List<Text> { tab.texts(css("dialog :is(p:not(.muted), li)")) }

test "the question names the completion that an older backup lacks" {
  tab = open_grid(two_steps())
  open_file(tab, exports.backup(without_the_test_call()))
  expect tab.has_text(css("dialog"), "1 completion would be lost")
  expect tab.texts(css("dialog li")) == ["Adams, Test call, Feb 26"]
  expect tab.is_visible("The backup has 2 hearings, and its own rules and closures.")
}

test "the present grid can be saved from the question, which stays open, and Cancel changes nothing" {
  tab = open_grid(two_steps())
  open_file(tab, exports.backup(without_the_test_call()))
  expect tab.is_focused("Cancel")
  tab.click(offer)
  expect exports.read_backup(tab.downloads()[0].text()) == two_steps()
  expect cost(tab) == ["1 completion would be lost:", "Adams, Test call, Feb 26"]
  if each(true, false) { tab.click("Cancel") } else { tab.press("escape") }
  expect tab.count(css("dialog")) == 0 and saved(tab) == two_steps() and tab.is_disabled("Undo")
}

test "Replace drops the completion that was counted, and Undo brings it back" {
  tab = open_grid(two_steps())
  open_file(tab, exports.backup(without_the_test_call()))
  tab.click("Replace")
  expect tab.texts(cell_at(adams, test_call)) == ["Tue, Mar 2 from Thu, Feb 25"]
  tab.click("Undo")
  expect tab.texts(cell_at(adams, test_call)) == ["Tue, Mar 2 from Thu, Feb 25 Done Feb 26"]
}

test "a new case's completion is lost, though it has the ids and the date of one in the backup" {
  tab = open_grid(two_steps())
  backup = save_backup(tab).body
  open_file(tab, backup)
  expect cost(tab) == ["No completion would be lost."] and not tab.is_visible(offer)
  tab.click("Cancel")
  tab.click("Remove Adams")
  tab.paste("New case", "Cruz\t3/4")
  mark_notice(tab, HearingId(1), "2027-02-16")
  open_file(tab, backup)
  expect cost(tab) == ["1 completion would be lost:", "Cruz, Notice, Feb 16"]
}

test "one completion in the backup doesn't stand for those of two hearings that share a name" {
  tab = open_grid(two_steps())
  backup = save_backup(tab).body
  tab.paste("New case", "Adams\t3/5")
  mark_notice(tab, HearingId(3), "2027-02-16")
  open_file(tab, backup)
  expect cost(tab) == ["1 completion would be lost:", "Adams, Notice, Feb 16"]
}

test "the latest ten are listed, and the rest are counted" {
  (count, rest): (Int, List<Text>) = each((10, []), (11, ["and 1 more."]), (25, ["and 15 more."]))
  var docket = two_steps()
  for at in 0..count {
    mark_done(edit docket, baker, notice, march(-(at * 7 % count)))
  }

  tab = open_grid(docket)
  open_file(tab, exports.backup(two_steps()))
  listed = List.filled_by(10, at => "Baker, Notice, Feb {28 - at}")
  expect cost(tab) == ["{count} completions would be lost:"] + listed + rest
}

test "the untouched example has nothing to lose, even as it moves on to another week" {
  set_time_limit(120s)
  tab = open_tab("/")
  open_file(tab, exports.backup(two_steps()))
  expect cost(tab) == ["No completion would be lost."]
  wait(7 * 24h)
  expect cost(tab) == ["No completion would be lost."]
  tab.click("Replace")
  expect saved(tab) == two_steps()
}

test "the open question lists what another tab marks done" {
  (mine, other) = (open_grid(two_steps()), open_tab("/"))
  open_file(mine, exports.backup(two_steps()))
  expect cost(mine) == ["No completion would be lost."]
  mine.focus("Replace")
  mark_notice(other, baker, "2027-03-01")
  expect cost(mine) == [changed, "1 completion would be lost:", "Baker, Notice, Mar 1"]
  expect mine.is_visible(offer)
    and mine.is_focused("Cancel")
    and saved(mine) == with_bakers_notice()
  mine.click("Replace")
  expect saved(mine) == two_steps()
}

test "a frozen tab asks again, even if as many would be lost, and a double click doesn't agree" {
  tab = open_grid(each(two_steps(), with_bakers_notice(0)))
  open_file(tab, exports.backup(two_steps()))
  save_elsewhere(tab, with_bakers_notice(), is_heard: false)
  tab.double_click("Replace")
  expect saved(tab) == with_bakers_notice()
  expect cost(tab) == [changed, "1 completion would be lost:", "Baker, Notice, Mar 1"]
  wait(1s)
  tab.click("Replace")
  expect saved(tab) == two_steps()
  tab.click("Undo")
  expect saved(tab) == with_bakers_notice()
}

test "another tab's change doesn't hold up a backup if the same would be lost" {
  var theirs = two_steps()
  theirs.add_hearing("Cruz", march(30))
  tab = open_grid(two_steps())
  open_file(tab, exports.backup(without_the_test_call()))
  save_elsewhere(tab, theirs, is_heard: false)
  tab.click("Replace")
  expect saved(tab) == without_the_test_call()
}

test "a file that isn't a backup changes nothing" {
  tab = open_grid()
  open_file(tab, "Case,Hearing")
  expect tab.is_visible("That file isn't a backup from this page, so nothing was changed.")
  expect tab.count(css(".step-cell")) == 8
}
