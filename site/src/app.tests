import test_tabs { css, open_blank_tab, open_tab, wait }
import ./pages { cell_at, deadlines, open_grid }
import ./rules/docket { Hearing, HearingId }
import ./rules/helpers { adams, docket_of, march, notice, reply, two_hearings }

with test_tabs

test "a first visit shows the example" { expect open_tab("/").count(css(".step-cell")) == 30 }

test "each column is headed by its rules" {
  expect open_grid().texts(css(".step-heading")) == [
    "Notice Due 17 calendar days before the hearing, rolls earlier From 28 calendar days before the hearing, rolls later",
    "Reply Due 3 court days after Notice is done",
    "Booking Due 5 court days before the Link test deadline From 1 court day after the Reply deadline",
    "Link test Due 2 court days before the hearing From 7 calendar days before the hearing, rolls later",
  ]
}

test "each cell shows its dates and its flags" {
  expect open_grid().texts(css(".step-cell")) == [
    "Fri, Mar 5 from Tue, Feb 23 Done Feb 25",
    "Tue, Mar 2",
    "Fri, Mar 12 from Wed, Mar 3",
    "Fri, Mar 19 from Tue, Mar 16",
    "Mon, Feb 15 from Thu, Feb 4 Done late, Feb 16",
    "Fri, Feb 19 Done Feb 18",
    "Tue, Feb 23 from Mon, Feb 22 Overdue",
    "Tue, Mar 2 from Thu, Feb 25 Done Feb 26",
  ]
}

test "a page that's left open follows the date" {
  set_time_limit(120s)
  tab = open_grid()
  wait(16h)
  expect tab.texts(cell_at(adams, reply)) == ["Tue, Mar 2 Due today"]
  wait(24h)
  expect tab.texts(cell_at(adams, reply)) == ["Tue, Mar 2 Overdue"]
}

test "the to-do list has what's wrong and what's due, and opens each one" {
  tab = open_grid()
  expect tab.texts(css(".troubled .item")) == ["Booking Tue, Feb 23 Baker Overdue"]
  expect tab.texts(css(".upcoming .item"))
    == ["Reply Tue, Mar 2 Adams", "Booking Fri, Mar 12 Adams"]
  tab.click(css(".troubled .item"))
  tab.click("Mark done")
  tab.click("Close details")
  expect tab.texts(css("h2")) == ["Needs attention 0", "Due within 14 days 2"]
}

test "the last of a thousand hearings can be reached and moved, on a desk or a phone" {
  set_time_limit(120s)
  var entries = two_hearings().entries()
  entries.hearings =
    List.filled_by(1000, at => Hearing { id: HearingId(at), name: "Case {at}", day: march(23) })
  entries.completions = entries.hearings.map(it => it.completion(notice, march(1)))
  (width, scroller) = each((1440, ".deadlines"), (390, ".section"))
  tab = open_grid(docket_of(entries))
  tab.resize(width, 800)
  for _ in 0..3 { tab.scroll_by(css(scroller), 0.0, 1000000.0) }
  tab.type("Date of Case 999", "3/24")
  tab.press("enter")
  tab.click("Close details")
  expect deadlines(tab, HearingId(999))
    == ["Fri, Mar 5", "Thu, Mar 4", "Mon, Mar 15", "Mon, Mar 22"]
}

test "today is the date where the clerk is" {
  tab = open_blank_tab()
  tab.set_time_zone("Pacific/Honolulu")
  tab.visit("/")
  expect tab.is_visible("Today is Sunday, Feb 28, 2027")
}

test "Done late and Overdue are both red, and are drawn differently" {
  tab = open_grid()
  expect tab.texts(css(".step-cell .danger.done-late")) == ["Done late, Feb 16"]
  expect tab.texts(css(".step-cell .danger:not(.done-late)")) == ["Overdue"]
}

test "what's typed in either form outlasts another section, and the turn of a tablet" {
  set_time_limit(120s)
  fields: List<(Text, Text, Text)> = [
    ("Grid", "New case", "Cruz"),
    ("Grid", "New hearing date", "3/30"),
    ("Closures", "Closed for", "Storm"),
    ("Closures", "First day", "2027-03-18"),
    ("Closures", "Last day, if several", "2027-03-19"),
  ]
  tab = open_grid()
  tab.resize(820, 1180)
  for (section, field, text) in fields {
    tab.click(section)
    tab.type(field, text)
  }

  tab.click("To do")
  tab.resize(1180, 820)
  tab.click("Closures")
  expect fields.map(it => tab.value(it.1)) == fields.map(it => it.2)
}

test "nothing that's clicked or typed at random breaks the page" {
  set_time_limit(120s)
  open_tab("/").run_random_steps(80)
}
