// A saved grid that can't be read is kept within the clerk's reach. These tests write to
// storage directly, since what they put there is seldom a grid.
import json
import random
import test_tabs { BrowserTab, css, open_tab, role, wait }
import ./pages { open_file, open_grid, saved }
import ./rules/docket { Docket }
import ./rules/helpers { two_hearings, two_steps }

with test_tabs

const save_text = "Save its text as a file"
const discard_text = "Discard its text…"

fn cut_text() -> Text {
  whole = json.encode(two_steps())
  whole[..whole.size - 20]
}

fn open_damaged(text: Str = cut_text()) -> BrowserTab {
  tab = open_tab("/")
  tab.store(:unsent, "docket", text)
  tab.reload()
  tab
}

fn is_warned(tab: BrowserTab) -> Bool { tab.has_text(css("body"), "can't be read") }

test "the page says so when its saved grid can't be read" {
  tab = open_damaged("damaged")
  expect tab.has_text(role(:alert), "can't be read")
}

test "the warning outlasts the first edit" {
  tab = open_damaged()
  expect is_warned(tab)
  tab.click("Keep this one")
  expect is_warned(tab)
}

fn all_stored(tab: BrowserTab) -> List<(Text, Text?)> {
  tab.stored_keys(:unsent).map(key => (key, tab.stored(:unsent, key)))
}

fn rescued(tab: BrowserTab) -> List<u8>? {
  wait(200ms)  // A browser begins only ten downloads in 1.2 seconds.
  before = (all_stored(tab), tab.screen(), tab.downloads().size + 1)
  tab.click(save_text)
  expect (all_stored(tab), tab.screen(), tab.downloads().size) == before
  tab.downloads().last()?.body
}

type Doing = add | undo | reload | clear | open_backup | add_elsewhere | fill_storage | free_storage

fn carry_on(tab: BrowserTab, doing: Doing) {
  match doing {
    :add => tab.paste("New case", "Cruz\t3/30")
    :undo => if tab.is_enabled("Undo") { tab.click("Undo") }
    :reload => tab.reload()
    :clear => for target in ["File", "Clear the grid…", "Clear it all"] { tab.click(target) }
    :open_backup => {
      open_file(tab, json.encode(two_steps()))
      tab.click("Replace")
    }
    :add_elsewhere => {
      other = open_tab("/")
      carry_on(other, :add)
      other.close()
    }
    :fill_storage => tab.set_storage_full(true)
    :free_storage => tab.set_storage_full(false)
  }
}

test "whatever else she does, the text can be saved exactly, and saving it changes nothing" {
  set_time_limit(120s)
  first = each(Doing.all)
  var rng = random.new(Int(first))
  text = List.filled_by(rng.below(60), _ => u8(rng.below(256))).utf8_lossy()
  tab = open_damaged(text)
  for doing in [first] + rng.sample(Doing.all, Doing.all.size) {
    carry_on(tab, doing)
    expect is_warned(tab) and rescued(tab) == text.bytes
  }
}

test "the file has every byte, even those that an editor would tidy" {
  text = "\u{feff} \{\"name\": \"Mun\u{303}oz 😀\u{0}\r\n\t\n"
  tab = open_damaged(text)
  expect rescued(tab) == text.bytes
  carry_on(tab, :add)
  expect rescued(tab) == text.bytes
  expect tab.downloads()[0].name == "unreadable-grid-2027-03-01.txt"
}

test "the warning shows in every section of a phone, and doesn't print" {
  tab = open_damaged()
  tab.resize(390, 800)
  tab.click("Closures")
  expect is_warned(tab) and not tab.overflows_horizontally(css("html"))
  tab.set_printing(true)
  expect not is_warned(tab)
}

test "damage is noticed while the page is open, even by a frozen tab that saves over it" {
  set_time_limit(120s)
  noticed = each("at once", "when it's shown", "when it saves")
  tab = open_grid(two_steps())
  expect not is_warned(tab)
  if noticed == "when it's shown" { tab.hide() }
  tab.store(:unsent, "docket", cut_text(), is_heard: noticed == "at once")
  if noticed == "when it's shown" { tab.show() }
  if noticed == "when it saves" { carry_on(tab, :add) }
  expect rescued(tab) == cut_text().bytes
}

test "a text that was put aside before the page opened is within reach" {
  tab = open_grid(two_steps())
  tab.store(:unsent, "docket.unread", cut_text())
  tab.reload()
  expect rescued(tab) == cut_text().bytes
}

test "of several unreadable grids, the latest is offered" {
  set_time_limit(120s)
  tab = open_tab("/")
  for number in 1..=11 {
    tab.store(:unsent, "docket", "damage {number}")
    carry_on(tab, :add)
    expect rescued(tab) == "damage {number}".bytes
  }
}

test "a backup can be opened in place of a grid that can't be read" {
  tab = open_tab("/")
  tab.store(:unsent, "docket", "damaged")
  open_file(tab, json.encode(two_hearings()))
  tab.click("Replace")
  tab.reload()
  expect tab.count(css(".step-cell")) == 8
}

fn discard(tab: BrowserTab) {
  tab.click(discard_text)
  tab.click("Discard")
}

test "the warning stays until she agrees to discard the text, and then stays gone" {
  set_time_limit(120s)
  tab = open_damaged()
  tab.click("Keep this one")
  for doing in [Doing.reload, :clear, :reload] {
    carry_on(tab, doing)
    expect is_warned(tab) and rescued(tab) == cut_text().bytes
  }

  tab.click(discard_text)
  tab.click("Cancel")
  expect rescued(tab) == cut_text().bytes
  other = open_tab("/")
  discard(tab)
  expect not is_warned(tab) and not is_warned(other) and tab.is_visible("No hearings yet.")
  tab.reload()
  expect not is_warned(tab) and saved(tab) == Docket.empty()
  expect tab.stored_keys(:unsent) == ["docket"]
}

test "discarding before any edit leaves the untouched example" {
  tab = open_damaged()
  cells = tab.texts(css(".step-cell"))
  discard(tab)
  expect not is_warned(tab) and tab.texts(css(".step-cell")) == cells
  tab.reload()
  expect not is_warned(tab) and tab.stored_keys(:unsent) == []
}

test "discarding keeps a grid that's still showing from before the damage" {
  tab = open_grid(two_steps())
  tab.store(:unsent, "docket", cut_text())
  expect tab.count(css(".step-cell")) == 4
  discard(tab)
  expect not is_warned(tab) and tab.count(css(".step-cell")) == 4 and saved(tab) == two_steps()
}

test "discarding a text that left no room saves the edits that were waiting" {
  set_time_limit(120s)
  tab = open_damaged("x".repeat(3_000_000))
  carry_on(tab, :add)
  expect tab.has_text(css("body"), "couldn't be saved")
  discard(tab)
  expect not is_warned(tab) and not tab.has_text(css("body"), "couldn't be saved")
  expect saved(tab)?.hearings.last()?.name == "Cruz" and tab.is_enabled("Undo")
}

test "discarding with storage full keeps the edits that were waiting" {
  tab = open_damaged()
  tab.set_storage_full(true)
  tab.click("Keep this one")
  discard(tab)
  expect not is_warned(tab) and not tab.is_visible("This is an example.")
  tab.set_storage_full(false)
  carry_on(tab, :add)
  expect saved(tab)?.is_example == false
}

test "discarding spares whatever another tab has stored since she was asked" {
  set_time_limit(120s)
  theirs = each(json.encode(two_steps()), "later damage")
  tab = open_damaged()
  tab.click(discard_text)
  tab.store(:unsent, "docket.unread", cut_text(), is_heard: false)
  tab.store(:unsent, "docket", theirs, is_heard: each(true, false))
  tab.click("Discard")
  expect all_stored(tab) == [("docket", theirs)]
  expect is_warned(tab) == (theirs == "later damage")
}

test "an earlier text is offered once the later is discarded" {
  tab = open_damaged()
  carry_on(tab, :add)
  tab.store(:unsent, "docket", "later damage")
  expect tab.has_text(css(".unreadable"), "An earlier one is kept too")
  discard(tab)
  expect rescued(tab) == cut_text().bytes and not tab.has_text(css(".unreadable"), "earlier")
}
