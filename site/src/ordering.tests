// Deadlines that a judge's order has set.
import test_tabs { BrowserTab, css, open_tab, role }
import ./pages {
  add_closure, cell_at, choose, enter_order, findings, finish, list_sizes, open_file, open_grid,
  open_rules, out_of_date, retype, row, save_backup, save_elsewhere, saved,
}
import ./rules/changes { Change }
import ./rules/docket { Docket, HearingId }
import ./rules/helpers {
  adams, after, baker, cruz, day_of, interpreter, march, notice, objection, test_call,
  three_hearings,
}
import ./rules/rulebook { StepId }

with test_tabs

const field = "Date that an order gives"

fn order_lines(tab: BrowserTab) -> List<Text> { tab.texts(css(".order p")) }

fn set_deadline_rule(tab: BrowserTab, step: Str, length: Str, unit: Str, roll: Str? = none) {
  open_rules(tab, step)
  tab.type("Deadline: how many days", length)
  tab.type("Deadline: kind of day", unit)
  if roll is some(way) { tab.type("Deadline: roll", way) }
  tab.click("Save step")
}

fn order_roll_in_dialog(tab: BrowserTab, step: Str) -> List<Text> {
  open_rules(tab, step)
  lines = tab.texts(css(".order-roll"))
  tab.click("Cancel")
  lines
}

fn with_order(hearing: HearingId, step: StepId, day: Int) -> Docket {
  var docket = three_hearings()
  docket.enter_order(hearing, step, march(day))
  docket
}

test "an order sets one deadline and what counts from it, until it's changed or removed" {
  set_time_limit(120s)
  tab = open_grid(three_hearings())
  others = row(tab, adams) + row(tab, cruz)
  enter_order(tab, baker, notice, "2027-03-03")
  expect row(tab, baker)[..2] == ["Wed, Mar 3 By order", "≈ Mon, Mar 8"]
  expect order_lines(tab) == ["The order gives Wed, Mar 3.", "The rule alone gives Mon, Mar 8."]
  expect tab.texts(css(".edge, .overruled"))
    == ["Deadline Wed, Mar 3", "The order takes the place of this count."]
  expect tab.texts(css(".trail .answer")) == ["10 Mon, Mar 8 By the rule alone"]
  expect row(tab, adams) + row(tab, cruz) == others

  tab.reload()
  tab.click(cell_at(baker, notice))
  expect tab.value(field) == "2027-03-03"
  enter_order(tab, baker, notice, "2027-03-10")
  expect row(tab, baker)[..2] == ["Wed, Mar 10 By order", "≈ Mon, Mar 15"]
  tab.click("Remove the order")
  expect row(tab, baker)[..2] == ["Mon, Mar 8", "≈ Thu, Mar 11"]
  expect order_lines(tab).is_empty() and tab.value(field) == ""
  expect tab.texts(css(".overruled, .trail .answer")) == ["10 Mon, Mar 8 Deadline"]
}

test "an order takes a step off the overdue list, and is undone, and comes back from a backup" {
  set_time_limit(120s)
  tab = open_grid(three_hearings())
  expect row(tab, cruz)[1] == "Fri, Feb 12 Overdue"
  enter_order(tab, cruz, objection, "2027-03-05")
  expect row(tab, cruz)[1] == "Fri, Mar 5 By order" and list_sizes(tab) == [1, 3]
  expect tab.texts(css(".upcoming .item"))[0] == "Objection Fri, Mar 5 Cruz"
  backup = save_backup(tab)
  tab.click("Undo")
  expect list_sizes(tab) == [2, 2] and saved(tab) == three_hearings()
  open_file(tab, backup.body)
  tab.click("Replace")
  expect list_sizes(tab) == [1, 3]
}

test "a backup's question doesn't count an order" {
  tab = open_grid(with_order(cruz, objection, 5))
  open_file(tab, helpers.grid_without_orders)
  expect tab.is_visible("No completion would be lost.")
  tab.click("Replace")
  expect saved(tab)?.orders.size == 0
}

test "an order has no ≈, and outlasts the work that its rule counts from and a change of rule" {
  set_time_limit(120s)
  tab = open_grid(three_hearings())
  enter_order(tab, baker, objection, "2027-03-16")
  expect order_lines(tab)[1] == "The rule alone gives ≈ Thu, Mar 11."
  expect row(tab, baker)[1] == "Tue, Mar 16 By order" and list_sizes(tab) == [2, 1]
  tab.click(cell_at(baker, notice))
  tab.click("Mark done")
  open_rules(tab, "Objection")
  tab.type("Deadline: how many days", "5")
  tab.click("Save step")
  expect row(tab, baker)[1] == "Tue, Mar 16 By order" and row(tab, cruz)[1] == "Tue, Feb 16 Overdue"
  tab.click(cell_at(baker, objection))
  tab.click("Remove the order")
  expect row(tab, baker)[1] == "Mon, Mar 8"
}

test "an order stays through a move, and the planner and the report allow for it" {
  set_time_limit(120s)
  tab = open_grid(three_hearings())
  enter_order(tab, baker, test_call, "2027-03-17")
  tab.click("Move Baker")
  expect tab.is_visible("Mar 24: nothing to repeat")
  expect tab.is_visible("Mar 25: nothing to repeat, 1 can't be on time")
  tab.type("New date", "3/29")
  tab.click("Move hearing")
  expect findings(tab) == [
    "No completed step needs repeating.",
    "No possible day: Test call",
    "Set by order, and not moved: Test call",
  ]
  expect tab.texts(css(".shifts small"))[3] == "Deadline stays Wed, Mar 17"
  expect row(tab, baker)[3] == "Wed, Mar 17 By order from Mon, Mar 22 No possible day"
  expect row(tab, baker)[0] == "Mon, Mar 15"
}

test "a move's report names each needed step that's set by order, even if it's done" {
  var docket = three_hearings()
  for step in [objection, interpreter, test_call] { docket.enter_order(adams, step, march(2)) }
  docket.choose(adams, interpreter, false)
  tab = open_grid(docket)
  retype(tab, "Adams", "3/5")
  expect findings(tab).last() == "Set by order, and not moved: Objection and Test call"
}

test "a rule that's tried out on a hearing with an order gives both dates" {
  tab = open_grid(with_order(cruz, objection, 5))
  open_rules(tab, "Objection")
  tab.type("Deadline: how many days", "5")
  expect tab.texts(css(".trial"))
    == ["For Cruz on Feb 24, this is due Fri, Mar 5 by order (the rule alone gives Tue, Feb 16)."]
}

test "an order in the past can make a step late, and moves nothing that counts from its completion" {
  tab = open_grid(three_hearings())
  enter_order(tab, adams, notice, "2027-02-12")
  expect row(tab, adams)[..2]
    == ["Fri, Feb 12 By order Done late, Feb 16", "Fri, Feb 19 Done Feb 18"]
  expect saved(tab)?.completions == three_hearings().completions
}

test "entering an order chooses Needed, and choosing Not needed keeps the order" {
  tab = open_grid(three_hearings())
  enter_order(tab, baker, interpreter, "2027-03-10")
  expect tab.texts(css(".need [aria-pressed=true]")) == ["Needed"]
  expect row(tab, baker)[2] == "Wed, Mar 10 By order" and list_sizes(tab) == [2, 3]
  choose(tab, baker, interpreter, "Not needed")
  expect row(tab, baker)[2] == "Wed, Mar 10 By order Not needed" and list_sizes(tab) == [2, 2]
}

test "an order is out of sight while its hearing is finished, and goes when that's removed" {
  set_time_limit(120s)
  tab = open_grid(three_hearings())
  enter_order(tab, cruz, test_call, "2027-02-23")
  finish(tab, "Cruz", "Held")
  tab.click("Show finished (1)")
  expect row(tab, cruz)[3] == ""
  tab.click("Reopen Cruz")
  expect row(tab, cruz)[3] == "Tue, Feb 23 By order from Wed, Feb 17 Overdue"
  tab.click("Remove Cruz")
  tab.paste("New case", "Diaz\t2/24")
  expect saved(tab)?.hearing(cruz)?.name == "Diaz"
  expect row(tab, cruz)[3] == "Mon, Feb 22 from Wed, Feb 17 Overdue"
}

test "an order on a closed day keeps its date, and the details say where it rolled" {
  tab = open_grid(three_hearings())
  enter_order(tab, baker, notice, "2027-03-06")
  expect row(tab, baker)[0] == "Fri, Mar 5 By order" and tab.value(field) == "2027-03-06"
  expect order_lines(tab)[0]
    == "The order gives Sat, Mar 6. The court is closed then, so it rolls earlier, to Fri, Mar 5."
}

test "an order in a closure rolls later if its rule counts court days after, so it isn't overdue" {
  set_time_limit(120s)
  tab = open_grid(three_hearings())
  add_closure(tab, "Repairs", "2027-03-01", "2027-03-05")
  enter_order(tab, baker, objection, "2027-03-05")
  expect row(tab, baker)[1] == "Mon, Mar 8 By order"
  expect order_lines(tab)[0]
    == "The order gives Fri, Mar 5. The court is closed then, so it rolls later, to Mon, Mar 8."
  tab.click("File")
  tab.click("Save as a spreadsheet")
  expect tab.downloads()[0].text().contains("Baker,2027-03-22,Objection,,2027-03-08,,By order")
  tab.click("Close details")
  tab.click("To do")
  expect list_sizes(tab) == [2, 2]
  tab.click("Closures")
  tab.click("Remove Repairs, Mar 1, 2027")
  expect row(tab, baker)[1] == "Fri, Mar 5 By order"
}

test "work that's done on the closed day that an order gives is on time, if the order rolls later" {
  tab = open_grid(three_hearings())
  enter_order(tab, cruz, objection, "2027-02-27")
  expect row(tab, cruz)[1] == "Mon, Mar 1 By order Due today" and list_sizes(tab) == [1, 3]
  tab.click(cell_at(cruz, objection))
  tab.type("Done on", "2027-02-27")
  tab.click("Mark done")
  expect row(tab, cruz)[1] == "Mon, Mar 1 By order Done Feb 27"
}

test "an order under a rule that counts after rolls earlier only while that rule says so" {
  set_time_limit(120s)
  tab = open_grid(three_hearings())
  enter_order(tab, baker, objection, "2027-03-13")
  expect row(tab, baker)[1] == "Mon, Mar 15 By order"
  expect order_roll_in_dialog(tab, "Objection") == ["An order on a closed day rolls later."]
  set_deadline_rule(
    tab,
    "Objection",
    "3",
    "calendar days",
    roll: "earlier, to the court day before",
  )
  expect row(tab, baker)[1] == "Fri, Mar 12 By order"
  expect order_roll_in_dialog(tab, "Objection") == ["An order on a closed day rolls earlier."]
  set_deadline_rule(tab, "Objection", "3", "court days")
  expect row(tab, baker)[1] == "Mon, Mar 15 By order"
}

test "an order under a rule that counts before rolls later only while that rule says so" {
  set_time_limit(120s)
  tab = open_grid(three_hearings())
  enter_order(tab, baker, notice, "2027-03-06")
  expect row(tab, baker)[..2] == ["Fri, Mar 5 By order", "≈ Wed, Mar 10"]
  expect order_roll_in_dialog(tab, "Notice") == ["An order on a closed day rolls earlier."]
  set_deadline_rule(tab, "Notice", "14", "calendar days", roll: "later, to the next court day")
  expect row(tab, baker)[..2] == ["Mon, Mar 8 By order", "≈ Thu, Mar 11"]
  set_deadline_rule(tab, "Notice", "10", "court days")
  expect row(tab, baker)[0] == "Fri, Mar 5 By order"
  expect order_roll_in_dialog(tab, "Notice") == ["An order on a closed day rolls earlier."]
}

test "an order needs a date from 1900 to 2199, and the next cell starts afresh" {
  problem = "Give the order's date, in a year from 1900 to 2199."
  tab = open_grid(three_hearings())
  enter_order(tab, baker, notice, each("", "1899-12-31", "2200-01-01"))
  expect tab.is_visible(problem) and tab.is_disabled("Undo")
  tab.click(cell_at(baker, test_call))
  expect not tab.is_visible(problem) and tab.value(field) == ""
}

test "an order is entered and removed with the keys, on a desk or a phone" {
  set_time_limit(120s)
  tab = open_grid(three_hearings())
  tab.resize(each(1440, 390), 800)
  tab.press_in(cell_at(baker, notice), "enter")
  tab.type(field, "2027-03-30")
  tab.press("enter")
  expect saved(tab) == with_order(baker, notice, 30) and tab.is_focused(field)
  expect not tab.overflows_horizontally(css("html"))
  tab.press_in("Remove the order", "enter")
  expect saved(tab)?.orders.size == 0 and tab.is_focused(field)
  tab.type(field, "2027-03-04")
  tab.press("escape")
  expect saved(tab)?.orders.size == 0 and tab.is_focused(cell_at(baker, notice))
}

test "the field follows an order that another tab changes or undoes" {
  set_time_limit(120s)
  (mine, other) = (open_grid(with_order(baker, notice, 3)), open_tab("/"))
  mine.click(cell_at(baker, notice))
  enter_order(other, baker, notice, "2027-03-10")
  expect mine.value(field) == "2027-03-10"
  other.click("Close details")
  other.click("Undo")
  expect mine.value(field) == "2027-03-03"
}

test "a frozen tab can't change an order in a hearing that has been finished or replaced" {
  set_time_limit(120s)
  (is_replaced, action) = (each(false, true), each("Change order", "Remove the order"))
  mine = open_grid(with_order(cruz, test_call, 3))
  mine.click(cell_at(cruz, test_call))
  their_work: List<Change> = if is_replaced {
    [
      :remove_hearing(cruz),
      :add_hearing("Diaz", day_of("2027-02-24")),
      :enter_order(cruz, test_call, march(9)),
    ]
  } else {
    [:finish_hearing(cruz, :held)]
  }

  theirs = after(their_work, from: with_order(cruz, test_call, 3))
  save_elsewhere(mine, theirs, is_heard: false)
  mine.type(field, "2027-03-04")
  mine.click(action)
  expect saved(mine) == theirs and mine.has_text(css("body"), out_of_date)
}

test "an order settles an earliest date that counts from it, even in a cell that isn't needed" {
  set_time_limit(120s)
  tab = open_grid(three_hearings())
  open_rules(tab, "Interpreter")
  tab.click("It has an earliest allowed date")
  tab.type("Earliest date: how many days", "1")
  tab.type("Earliest date: before or after", "after")
  tab.type("Earliest date: counted from", "the Objection deadline")
  tab.click("Save step")
  expect row(tab, baker)[2] == "Mon, Mar 15 from ≈ Fri, Mar 12 Not needed"
  tab.click(cell_at(baker, interpreter))
  expect tab.texts(css(".edge")) == ["Deadline Mon, Mar 15", "Earliest allowed ≈ Fri, Mar 12"]
  enter_order(tab, baker, objection, "2027-03-16")
  expect row(tab, baker)[2] == "Mon, Mar 15 from Wed, Mar 17 No possible day Not needed"
}

test "a rule of 0 court days chooses how an order rolls, and a blank one offers no choice" {
  set_time_limit(120s)
  tab = open_grid(three_hearings())
  open_rules(tab, "Notice")
  tab.type("Deadline: how many days", "0")
  tab.type("Deadline: roll", "later, to the next court day")
  expect tab.texts(css(".order-roll")) == ["An order on a closed day rolls later."]
  tab.type("Deadline: how many days", "")
  expect tab.count(css(".order-roll")) == 0 and not tab.is_visible("Deadline: roll")
  tab.type("Deadline: how many days", "0")
  expect tab.texts(css(".order-roll")) == ["An order on a closed day rolls later."]
  tab.click("Save step")
  enter_order(tab, baker, notice, "2027-03-20")
  expect row(tab, baker)[..2] == ["Mon, Mar 22 By order", "≈ Thu, Mar 25"]
}
