// The grid can be read and clicked in a window of any width, and read on paper.
import test_tabs { BoundingBox, BrowserTab, css, open_tab }
import ./pages { cell_at, open_grid, saved }
import ./rules/docket { Docket }
import ./rules/helpers { docket_of, three_hearings }

with test_tabs

// Nothing in a row covers anything else, and each deadline has its step's name above or beside it.
fn expect_readable(tab: BrowserTab) {
  parts = tab.bounding_boxes(css(".deadlines tbody :is(input, button)"))
  for at, part in parts { expect not parts[..at].any(other => other.overlaps(part)) }
  expect not tab.overflows_horizontally(css("html, td:has(.step-cell), .step-cell"))

  boxes = tab.bounding_boxes(css("td:has(.step-cell)"))
  cells = tab.bounding_boxes(css(".step-cell"))
  for at, cell in cells { expect holds(boxes[at], cell) }
  if tab.is_visible(css(".step-heading")) {
    headings = tab.bounding_boxes(css("th.step"))
    for at, box in boxes { expect (headings[at % headings.size].x - box.x).abs() < 1.0 }
  } else {
    // A card draws each step's name in the room before its cell.
    for at, cell in cells { expect cell.x - boxes[at].x > 80.0 }
  }
}

fn holds(outer: BoundingBox, inner: BoundingBox) -> Bool {
  outer.y - 1.0 < inner.y and inner.y + inner.height < outer.y + outer.height + 1.0
}

fn with_long_names() -> Docket {
  var entries = three_hearings().entries()
  entries.hearings[0].name = "2027CR000114000290000377000412000598000623"
  entries.steps[0].name = "Notice of remote hearing, served on every party"
  entries.steps[1].name = "ObjectionToAppearingRemotelyUnderLocalRule7"
  docket_of(entries)
}

test "on an upright tablet, a click on a deadline opens its details and removes nothing" {
  tab = open_grid(three_hearings())
  tab.resize(768, 1024)
  tab.point_at(css("[data-cell='1-4'] .deadline"), 10.0, 8.0)
  tab.pointer_down()
  tab.pointer_up()
  expect tab.texts(css(".details hgroup")) == ["Test call Adams, hearing on Thu, Mar 4"]
  expect saved(tab) == three_hearings()
}

test "the example, and a grid with long names, can be read at every width" {
  set_time_limit(120s)
  tab = if each(true, false) { open_tab("/") } else { open_grid(with_long_names()) }

  // A layout changes at a whole number of rems, which are 16 pixels each, or at 900 pixels.
  for width in List.filled_by(45, at => 320 + 16 * at) + [899] {
    for near in [width, width + 1] {
      tab.resize(near, 1024)
      expect_readable(tab)
    }
  }
}

test "each deadline can be read, and a click on it opens its own details and changes nothing" {
  set_time_limit(120s)
  docket = three_hearings()
  tab = open_grid(docket)
  tab.resize(each(320, 640, 641, 700, 768, 769, 900), 1024)
  expect_readable(tab)
  for hearing in docket.hearings {
    for step in docket.rulebook.steps {
      tab.click(cell_at(hearing.id, step.id))
      expect tab.texts(css(".details hgroup"))[0].starts_with("{step.name} {hearing.name},")
      tab.press("escape")
    }
  }

  expect saved(tab) == docket
}

test "a printed name is in its own box, once, and leaves the steps their room" {
  set_time_limit(120s)
  tab = open_grid(with_long_names())
  tab.resize(each(980, 1440), 800)
  for name in ["Baker v. Department of Human Services", "W".repeat(200)] {
    tab.type(css("#cell-2-0"), name)
    tab.press("enter")
    tab.set_printing(true)
    expect tab.texts(css(".case")) == [with_long_names().hearings[0].name, name, "Cruz"]
    expect not tab.is_visible(css(".deadlines input"))
    expect not tab.overflows_horizontally(css(".deadlines, td:has(.case), .case"))
    boxes = tab.bounding_boxes(css("td:has(.case)"))
    for at, case in tab.bounding_boxes(css(".case")) { expect holds(boxes[at], case) }
    tab.set_printing(false)
    expect not tab.has_text(css(".case"), name) and tab.value("Name of {name}") == name
  }
}
