// Two tabs have one grid, and what one of them shows may be out of date.
import test_tabs { BrowserTab, css, open_tab, role }
import ./pages {
  ask_to_remove, cell_at, open_grid, open_rules, out_of_date, save_backup, save_elsewhere, saved,
}
import ./rules/helpers { after, baker, booking, court_days, march }
import ./rules/rulebook { Rule, Step, StepId }

with test_tabs

fn draft_step(tab: BrowserTab, name: Str) {
  tab.click("Add step")
  tab.type("Name of the step", name)
  tab.type("Deadline: how many days", "3")
}

fn add_step(tab: BrowserTab, name: Str) {
  draft_step(tab, name)
  tab.click("Save step")
}

fn step_names(tab: BrowserTab) -> List<Text>? { (try saved(tab)).rulebook.steps.map(it => it.name) }

test "a step's open dialog doesn't bring it back after another tab has removed it" {
  (mine, other) = (open_grid(), open_tab("/"))
  open_rules(mine, "Booking")
  ask_to_remove(other, "Booking")
  mine.click("Save step")
  expect step_names(mine) == ["Notice", "Reply", "Link test"]
  expect mine.has_text(role(:alert), out_of_date)
}

test "a step's open dialog doesn't put back the rules that another tab has changed" {
  (mine, other) = (open_grid(), open_tab("/"))
  open_rules(mine, "Notice")
  mine.type("Name of the step", "Notice of hearing")
  open_rules(other, "Notice")
  other.type("Deadline: how many days", "21")
  other.click("Save step")
  mine.click("Save step")
  expect saved(mine)?.rulebook.steps[0].deadline.period.length == 21
  expect mine.has_text(role(:alert), out_of_date)
}

test "an open dialog doesn't act on a new step that has a removed one's id" {
  set_time_limit(120s)
  action = each("save it", "remove it", "count from it")
  (mine, other) = (open_grid(), open_tab("/"))
  add_step(mine, "Minutes")
  if action == "count from it" {
    draft_step(mine, "Order")
    mine.type("Deadline: counted from", "Minutes is done")
  } else {
    open_rules(mine, "Minutes")
  }

  ask_to_remove(other, "Minutes")
  add_step(other, "Transcript")
  theirs = saved(other)
  mine.click(if action == "remove it" { "Remove step" } else { "Save step" })
  expect saved(mine) == theirs and mine.has_text(role(:alert), out_of_date)
}

test "two tabs can each add a step, whether or not one has heard of the other's" {
  set_time_limit(120s)
  is_frozen = each(false, true)
  mine = open_grid()
  draft_step(mine, "Minutes")
  if is_frozen {
    transcript = Step {
      id: StepId(5),
      name: "Transcript",
      deadline: Rule { period: court_days(-3) },
    }

    save_elsewhere(mine, after([:add_step(transcript)]), is_heard: false)
  } else {
    add_step(open_tab("/"), "Transcript")
  }

  mine.click("Save step")
  expect step_names(mine) == ["Notice", "Reply", "Booking", "Link test", "Transcript", "Minutes"]
}

test "a frozen tab doesn't act on a new hearing that has a removed one's id" {
  set_time_limit(120s)
  action = each("Date of Baker", "Name of Baker", "Remove Baker", "Mark done", "Not needed")
  mine = open_grid()
  mine.click(cell_at(baker, booking))
  theirs = after([:remove_hearing(baker), :add_hearing("Cruz", march(30))])
  save_elsewhere(mine, theirs, is_heard: false)
  if action.ends_with("of Baker") {
    mine.type(action, "4/6")
    mine.press("enter")
  } else {
    mine.click(action)
  }

  expect saved(mine) == theirs and mine.has_text(css("body"), out_of_date)
  expect mine.value("Date of Cruz") == "Mar 30, 2027"
}

test "a frozen tab catches up as it's shown again, and so does its backup" {
  mine = open_grid()
  mine.hide()
  save_elsewhere(mine, after([:add_hearing("Cruz", march(30))]), is_heard: false)
  mine.show()
  expect mine.is_visible("Date of Cruz")
  expect save_backup(mine).body.contains("Cruz")
}
