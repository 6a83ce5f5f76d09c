// What the page tests share. Their clock starts on Monday, March 1, 2027.
import json
import test_tabs { BrowserTab, TestFile, css, open_tab, role }
import ./rules/docket { Docket, HearingId }
import ./rules/helpers { two_hearings }
import ./rules/rulebook { StepId }

pub const out_of_date = "Another tab has changed or removed"

pub fn open_grid(docket: Docket = two_hearings()) -> BrowserTab {
  tab = open_tab("/")
  tab.store(:unsent, "docket", json.encode(docket))
  tab.resize(1440, 900)
  tab
}

pub fn cell_at(hearing: HearingId, step: StepId) -> Text {
  css("[data-cell='{Int(hearing)}-{Int(step)}']")
}

pub fn deadlines(tab: BrowserTab, hearing: HearingId) -> List<Text> {
  tab.texts(css("[data-cell^='{Int(hearing)}-'] .deadline"))
}

pub fn open_rules(tab: BrowserTab, step: Str) { tab.click(css(".step-heading strong", text: step)) }

pub fn ask_to_remove(tab: BrowserTab, step: Str) {
  open_rules(tab, step)
  tab.click("Remove step")
}

pub fn saved(tab: BrowserTab) -> Docket? {
  json.try_decode<Docket>(try tab.stored(:unsent, "docket"))
}

pub fn save_backup(tab: BrowserTab) -> TestFile {
  tab.click("File")
  tab.click("Save a backup")
  tab.downloads().last() else panic("no file was saved")
}

pub fn open_file(tab: BrowserTab, bytes: [u8]) {
  tab.add_file("grid.json", "application/json", bytes)
  tab.type(css("input[type=file]"), "grid.json")
}

pub fn row(tab: BrowserTab, hearing: HearingId) -> List<Text> {
  tab.texts(css("[data-cell^='{Int(hearing)}-']"))
}

pub fn retype(tab: BrowserTab, case: Str, date: Str) {
  tab.type("Date of {case}", date)
  tab.press("enter")
}

pub fn findings(tab: BrowserTab) -> List<Text> { tab.texts(css(".findings p")) }

// Closes any details, and says how many items need attention and how many are due soon.
pub fn list_sizes(tab: BrowserTab) -> List<Int> {
  if tab.is_visible("Close details") { tab.click("Close details") }
  tab.texts(css("#to-do h2 .badge")).filter_map(size => size.to_int())
}

// Turns one of a step's settings on or off.
pub fn switch_setting(tab: BrowserTab, step: Str, setting: Str) {
  open_rules(tab, step)
  tab.click(role(:checkbox, setting))
  tab.click("Save step")
}

pub fn choose(tab: BrowserTab, hearing: HearingId, step: StepId, choice: Str) {
  tab.click(cell_at(hearing, step))
  tab.click(role(:button, choice))
}

// Another tab saves this grid. A tab that's frozen doesn't hear of it.
pub fn save_elsewhere(tab: BrowserTab, theirs: Docket, is_heard: Bool) {
  tab.store(:unsent, "docket", json.encode(theirs), is_heard: is_heard)
}

pub fn finish(tab: BrowserTab, case: Str, outcome: Str) {
  tab.click("Finish {case}")
  tab.click(role(:menuitem, outcome))
}

pub fn add_closure(tab: BrowserTab, name: Str, first: Str, last: Str = "") {
  tab.click("Closures")
  tab.type("Closed for", name)
  tab.type("First day", first)
  tab.type("Last day, if several", last)
  tab.click("Add closure")
}

pub fn enter_order(tab: BrowserTab, hearing: HearingId, step: StepId, date: Str) {
  tab.click(cell_at(hearing, step))
  tab.type("Date that an order gives", date)
  tab.click(if tab.is_visible("Change order") { "Change order" } else { "Enter order" })
}

pub fn hold_key(tab: BrowserTab, key: Str) {
  tab.key_down(key)
  for _ in 0..3 { tab.key_repeat(key) }
  tab.key_up(key)
}
