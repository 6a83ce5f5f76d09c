import json
import test_tabs { BrowserTab, css, wait }
import ./pages { cell_at, open_grid, saved }
import ./rules/docket { Docket }
import ./rules/helpers { adams, march, mark_done, notice, reply }

with test_tabs

// Another tab marks a step done while this one is frozen, and so doesn't hear of it.
fn record_unheard(tab: BrowserTab) -> Docket {
  var docket = saved(tab) else panic("nothing is saved")
  mark_done(edit docket, adams, reply, march(1))
  tab.store(:unsent, "docket", json.encode(docket), is_heard: false)
  docket
}

test "Undo and Redo don't erase a completion that this tab hasn't heard of" {
  button = each("Undo", "Redo")
  tab = open_grid()
  tab.click("Remove Baker")
  if button == "Redo" { tab.click("Undo") }
  theirs = record_unheard(tab)
  tab.click(button)
  expect saved(tab) == theirs
  expect tab.is_visible("Done Mar 1") and tab.is_disabled("Undo") and tab.is_disabled("Redo")
}

test "undoing an edit keeps a completion that another tab made just before it" {
  tab = open_grid()
  theirs = record_unheard(tab)
  tab.click("Remove Baker")
  expect saved(tab)?.hearings.size == 1
  tab.click("Undo")
  expect saved(tab) == theirs
}

test "undoing a clear brings back a completion that another tab made just before it" {
  tab = open_grid()
  tab.click("File")
  tab.click("Clear the grid…")
  theirs = record_unheard(tab)
  tab.click("Clear it all")
  expect saved(tab) == theirs and tab.has_text(css("dialog"), "5 completions would go")
  wait(1s)
  tab.click("Clear it all")
  expect saved(tab) == Docket.empty()
  tab.click("Undo")
  expect saved(tab) == theirs
}

test "Undo works while the browser has no room to save" {
  tab = open_grid()
  tab.set_storage_full(true)
  tab.click("Remove Baker")
  tab.click("Remove Adams")
  expect not tab.is_visible("Done Feb 25")
  tab.click("Undo")
  expect tab.is_visible("Done Feb 25") and not tab.is_visible("Done Feb 26")
}

test "Undo and Redo retrace each grid in turn, with its completions, and a new edit ends Redo" {
  set_time_limit(120s)
  tab = open_grid()
  tab.click(cell_at(adams, notice))
  var grids: List<Docket?> = [saved(tab)]
  edits: List<List<Text>> = [
    ["Mark done again"],
    ["Remove the record of Feb 25, 2027"],
    ["Remove Baker"],
    ["File", "Clear the grid…", "Clear it all"],
  ]
  for clicks in edits {
    for target in clicks { tab.click(target) }
    grids.push(saved(tab))
  }

  expect grids.filter_map(grid => grid?.completions.size) == [4, 5, 4, 1, 0]
  for at in reverse 0..4 {
    tab.click("Undo")
    expect saved(tab) == grids[at]
  }

  expect tab.is_disabled("Undo")
  for at in 1..=4 {
    tab.click("Redo")
    expect saved(tab) == grids[at]
  }

  tab.click("Undo")
  tab.click("Remove Adams")
  expect tab.is_disabled("Redo")
}
