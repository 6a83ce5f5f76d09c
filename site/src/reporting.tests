// Every move shows its report, in a window of any width.
import test_tabs { BrowserTab, css, wait }
import ./pages { cell_at, enter_order, findings, finish, hold_key, open_grid, retype, saved }
import ./rules/docket { Hearing }
import ./rules/helpers { adams, baker, cruz, filled, march, notice, objection, three_hearings }

with test_tabs

const adams_findings: List<Text> = [
  "Too old, and to be repeated: Notice and Test call",
  "Already overdue: Notice",
]

type Way = key(Text) | held_enter | click(Text) | planner_key | planner_button

fn move(tab: BrowserTab, hearing: Hearing, date: Str, way: Way) {
  if way is :planner_key | :planner_button {
    tab.click("Move {hearing.name}")
    tab.type("New date", date)
  } else {
    tab.type("Date of {hearing.name}", date)
  }

  match way {
    :key(key) => tab.press(key)
    :held_enter => hold_key(tab, "enter")
    :click(target) => tab.click(target)
    :planner_key => tab.press("enter")
    :planner_button => tab.click("Move hearing")
  }
}

test "a move that's made with Enter shows its report, which stays" {
  set_time_limit(120s)
  width = each(390, 700, 850, 899, 900)
  tab = open_grid(three_hearings())
  tab.resize(width, 1024)
  retype(tab, "Adams", "3/9")
  wait(5s)
  expect findings(tab) == adams_findings
  tab.press("escape")
  expect findings(tab).is_empty() and tab.count(css("#grid :focus")) == 1

  enter_order(tab, baker, notice, "2027-03-10")
  tab.click("Close details")
  retype(tab, "Baker", "3/29")
  expect findings(tab).last() == "Set by order, and not moved: Notice"
  if width < 900 { tab.press("escape") }
  expect tab.is_focused("Date of Cruz")
}

test "however a hearing is moved, its report stays, and closing that leaves the keyboard in the grid" {
  set_time_limit(120s)
  (width, id) = (each(390, 850, 900), each(baker, cruz))
  hearing = three_hearings().hearing(id) else panic("it's one of the three")
  tab = open_grid(three_hearings())
  tab.resize(width, 1400)
  ways: List<Way> = [
    :key("enter"),
    :held_enter,
    :key("tab"),
    :key("shift+tab"),
    :key("up"),
    :key("shift+enter"),
    :click(cell_at(id, notice)),
    :click("Name of Adams"),
    :click(css("h1")),
    :planner_key,
    :planner_button,
  ]

  for at, way in ways {
    move(tab, hearing, "4/{at + 1}", way)
    wait(2s)
    expect saved(tab)?.hearing(id)?.day == march(32 + at)
    expect tab.has_text(css(".details"), " to Apr {at + 1}") and not findings(tab).is_empty()
    if at % 2 == 0 { tab.press("escape") } else { tab.click("Close details") }
    expect findings(tab).is_empty() and tab.count(css("#grid :focus")) == 1
  }
}

test "a click on a deadline that saves a retyped date shows both its details and the report" {
  tab = open_grid(three_hearings())
  tab.type("Date of Adams", "3/9")
  tab.click(cell_at(baker, notice))
  expect findings(tab) == adams_findings and tab.is_visible("Due in 7 calendar days.")
  tab.click("Undo")
  expect findings(tab).is_empty() and tab.is_visible("Due in 7 calendar days.")

  // A report that she has had time to read gives way, as any details do.
  for is_click in [true, false] {
    retype(tab, "Adams", if is_click { "3/9" } else { "3/10" })
    target = cell_at(adams, notice)
    if is_click { tab.click(target) } else { tab.press_in(target, "enter") }
    expect findings(tab).is_empty() and tab.is_visible("Done on")
  }
}

test "Enter moves a hearing whose row has been scrolled far out of view" {
  set_time_limit(120s)
  (width, scroller) = each((1440, ".deadlines"), (700, ".section"))
  tab = open_grid(filled(three_hearings(), 300, march(24)))
  tab.resize(width, 800)
  tab.type("Date of Adams", "3/9")
  for _ in 0..3 { tab.scroll_by(css(scroller), 0.0, 1000000.0) }
  tab.press("enter")
  expect findings(tab) == adams_findings
}

test "a report's findings come in one order" {
  tab = open_grid(three_hearings())
  enter_order(tab, adams, objection, "2027-02-17")
  retype(tab, "Adams", "3/9")
  expect findings(tab) == [
    "Too old, and to be repeated: Notice and Test call",
    "Already overdue: Notice",
    "Done too late: Objection",
    "Set by order, and not moved: Objection",
  ]
  expect tab.texts(css(".findings :is(.warning, .primary) b"))
    == ["Notice and Test call", "Objection"]
}

test "a report that's shown with a cell's details goes for good when its hearing is finished" {
  tab = open_grid(three_hearings())
  tab.type("Date of Adams", "3/9")
  tab.click(cell_at(baker, notice))
  expect tab.texts(css(".details hgroup"))
    == ["Notice Baker, hearing on Mon, Mar 22", "Adams Postponed from Mar 4 to Mar 9"]
  expect findings(tab) == adams_findings and tab.is_visible("Due in 7 calendar days.")
  finish(tab, "Adams", "Vacated")
  expect findings(tab).is_empty() and tab.is_visible("Due in 7 calendar days.")
  tab.click("Undo")
  expect saved(tab)?.open_hearing(adams)?.day == march(9)
  expect findings(tab).is_empty() and tab.is_visible("Due in 7 calendar days.")
}

test "in a narrow window, a click that saves a date shows the report, and the next one the details" {
  tab = open_grid(three_hearings())
  tab.resize(850, 900)
  tab.type("Date of Adams", "3/9")
  tab.click(cell_at(baker, notice))
  expect findings(tab) == adams_findings and not tab.is_visible("Done on")
  tab.click("Close details")
  tab.click(cell_at(baker, notice))
  expect findings(tab).is_empty() and tab.is_visible("Due in 7 calendar days.")
}

test "a report that's shown with a cell's details goes at the next press, and leaves them as they are" {
  tab = open_grid(three_hearings())
  tab.type("Date of Adams", "3/9")
  tab.click(cell_at(baker, notice))
  tab.type("Done on", "2027-02-26")
  expect findings(tab) == adams_findings
  tab.point_at(cell_at(baker, notice), 10.0, 10.0)
  tab.pointer_down()
  expect findings(tab).is_empty()
  tab.pointer_up()
  expect findings(tab).is_empty() and tab.value("Done on") == "2027-02-26"
}

test "a report that has been closed doesn't come back with a to-do item's details" {
  tab = open_grid(three_hearings())
  retype(tab, "Adams", "3/9")
  tab.click("Close details")
  tab.click(css("#item-2-1"))
  expect findings(tab).is_empty() and tab.is_visible("Due in 7 calendar days.")
}
