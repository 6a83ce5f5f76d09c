// A saved grid that can't be read is kept within the clerk's reach.
import json
import test_tabs { BrowserTab, css, open_tab, wait }
import ./pages { open_file }
import ./rules/helpers { two_steps }

with test_tabs

const save_text = "Save its text as a file"

fn cut_text() -> Text {
  whole = json.encode(two_steps())
  whole[..whole.size - 20]
}

fn open_damaged(text: Str = cut_text()) -> BrowserTab {
  tab = open_tab("/")
  tab.store(:unsent, "docket", text)
  tab.reload()
  tab
}

fn is_warned(tab: BrowserTab) -> Bool { tab.has_text(css("body"), "can't be read") }

test "the warning outlasts the first edit" {
  tab = open_damaged()
  expect is_warned(tab)
  tab.click("Keep this one")
  expect is_warned(tab)
}

fn all_stored(tab: BrowserTab) -> List<(Text, Text?)> {
  tab.stored_keys(:unsent).map(key => (key, tab.stored(:unsent, key)))
}

fn rescued(tab: BrowserTab) -> List<u8>? {
  before = (all_stored(tab), tab.screen(), tab.downloads().size + 1)
  tab.click(save_text)
  wait(2s)
  expect (all_stored(tab), tab.screen(), tab.downloads().size) == before
  tab.downloads().last()?.body
}

type Doing = add | undo | reload | clear | open_backup | add_elsewhere | fill_storage | free_storage

fn carry_on(tab: BrowserTab, doing: Doing) {
  match doing {
    :add => tab.paste("New case", "Cruz\t3/30")
    :undo => if tab.is_enabled("Undo") { tab.click("Undo") }
    :reload => tab.reload()
    :clear => for target in ["File", "Clear the grid…", "Clear it all"] { tab.click(target) }
    :open_backup => {
      open_file(tab, json.encode(two_steps()))
      tab.click("Replace")
    }
    :add_elsewhere => {
      other = open_tab("/")
      carry_on(other, :add)
      other.close()
    }
    :fill_storage => tab.set_storage_full(true)
    :free_storage => tab.set_storage_full(false)
  }
}

test "whatever else she does, the text can be saved exactly, and saving it changes nothing" (
  text: Text,
  doings: [Doing; 4],
) {
  set_time_limit(120s)
  tab = open_damaged(text)
  for doing in doings {
    carry_on(tab, doing)
    expect is_warned(tab) and rescued(tab) == text.bytes
  }
}
