import test_tabs { BrowserTab, css, wait }
import ./pages { cell_at, open_grid, save_elsewhere, saved }
import ./rules/docket { Docket }
import ./rules/helpers { adams, march, mark_done, notice, reply, two_hearings }

with test_tabs

fn with_adams_reply(take docket: Docket) -> Docket {
  mark_done(edit docket, adams, reply, march(1))
  docket
}

test "Undo and Redo don't erase a completion that this tab hasn't heard of" {
  button = each("Undo", "Redo")
  tab = open_grid()
  tab.click("Remove Baker")
  if button == "Redo" { tab.click("Undo") }
  theirs = with_adams_reply(saved(tab) else panic("nothing is saved"))
  save_elsewhere(tab, theirs, is_heard: false)
  tab.click(button)
  expect saved(tab) == theirs
  expect tab.is_visible("Done Mar 1") and tab.is_disabled("Undo") and tab.is_disabled("Redo")
}

test "undoing an edit keeps a completion that another tab made just before it" {
  tab = open_grid()
  theirs = with_adams_reply(two_hearings())
  save_elsewhere(tab, theirs, is_heard: false)
  tab.click("Remove Baker")
  expect saved(tab)?.hearings.size == 1
  tab.click("Undo")
  expect saved(tab) == theirs
}

test "undoing a clear brings back a completion that another tab made just before it" {
  tab = open_grid()
  tab.click("File")
  tab.click("Clear the grid…")
  theirs = with_adams_reply(two_hearings())
  save_elsewhere(tab, theirs, is_heard: false)
  tab.click("Clear it all")
  expect saved(tab) == theirs and tab.has_text(css("dialog"), "5 completions would go")
  wait(1s)
  tab.click("Clear it all")
  expect saved(tab) == Docket.empty()
  tab.click("Undo")
  expect saved(tab) == theirs
}

test "Undo works while the browser has no room to save" {
  tab = open_grid()
  tab.set_storage_full(true)
  tab.click("Remove Baker")
  tab.click("Remove Adams")
  expect not tab.is_visible("Done Feb 25")
  tab.click("Undo")
  expect tab.is_visible("Done Feb 25") and not tab.is_visible("Done Feb 26")
}

test "Undo and Redo retrace each grid in turn, with its completions, and a new edit ends Redo" {
  set_time_limit(120s)
  tab = open_grid()
  tab.click(cell_at(adams, notice))
  var grids: List<Docket?> = [saved(tab)]
  edits: List<List<Text>> = [
    ["Mark done again"],
    ["Remove the record of Feb 25, 2027"],
    ["Remove Baker"],
    ["File", "Clear the grid…", "Clear it all"],
  ]
  for clicks in edits {
    for target in clicks { tab.click(target) }
    grids.push(saved(tab))
  }

  expect grids.filter_map(grid => grid?.completions.size) == [4, 5, 4, 1, 0]
  for at in reverse 0..4 {
    tab.click("Undo")
    expect saved(tab) == grids[at]
  }

  expect tab.is_disabled("Undo")
  for at in 1..=4 {
    tab.click("Redo")
    expect saved(tab) == grids[at]
  }

  tab.click("Undo")
  tab.click("Remove Adams")
  expect tab.is_disabled("Redo")
}
