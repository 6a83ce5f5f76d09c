// The texts of saved grids that can't be read. One stays under the grid's own key until the next
// save, when `storage.slot` copies it to "docket.unread", or to "docket.unread.2" and so on.
import json
import storage
import ./desk { grid_key }
import ./rules/docket { Docket }

// The latest is last.
pub var texts = find_texts()

live other_tabs = storage.watch(grid_key, on.outside_change: look_again())

pub fn look_again() { @texts = find_texts() }

// Goes by the text and not by a key, since another tab may have saved since she was asked.
pub fn erase(text: Str) {
  claim before Storage.set(area, key, value) {
    value is none and last Storage.get(area, key) returned some(text)
  }

  for key in copy_keys() + [grid_key] {
    if Storage.get(:unsent, key) == text { _ = Storage.set(:unsent, key, none) }
  }

  look_again()
}

fn find_texts() -> List<Text> {
  var found = copy_keys().filter_map(key => Storage.get(:unsent, key))
  if Storage.get(:unsent, grid_key) is some(text) and json.try_decode<Docket>(text) is none {
    found.retain(other => other != text)
    found.push(text)
  }

  found
}

fn copy_keys() -> List<Text> {
  keys = Storage.keys(:unsent).filter(key => key.starts_with("{grid_key}.unread"))
  keys.sorted_by(key => (key.size, key[..]))
}
