// Saved text that can't be read as a notebook. It stays under the notebook's own key until the next
// save, when the slot sets it aside under the first free key of "notebook.unread",
// "notebook.unread.2" and so on.
import json
import storage
import ./model/notebook { Notebook }

pub const notebook_key = "notebook"

pub var latest_text = find_latest()

live other_tabs = storage.watch(notebook_key, on.outside_change: @latest_text = find_latest())

fn find_latest() -> Text? {
  still_in_slot() else Storage.get(:unsent, try set_aside_keys().last())
}

fn still_in_slot() -> Text? {
  text = try Storage.get(:unsent, notebook_key)
  if json.try_decode<Notebook>(text) is none { text } else { none }
}

// They're oldest first, so ".9" comes before ".10".
fn set_aside_keys() -> List<Text> {
  keys = Storage.keys(:unsent).filter(key => key.starts_with("{notebook_key}.unread"))
  keys.sorted_by(key => (key.size, key[..]))
}

// The slot doesn't set aside a text that it has already, so the last key mightn't have the latest.
// If it's about to set one aside, this drops the earlier ones.
pub fn prepare_for_save() {
  text = still_in_slot() else return
  for key in set_aside_keys() {
    if Storage.get(:unsent, key) != text { _ = Storage.set(:unsent, key, none) }
  }

  @latest_text = text
}

// `seen` is the text that the coach was asked about. Returns false if a later one has come.
pub fn discard(seen: Str) -> Bool {
  @latest_text = find_latest()
  if @latest_text != seen { return @latest_text is none }

  for key in set_aside_keys() { _ = Storage.set(:unsent, key, none) }
  if still_in_slot() is not none { _ = Storage.set(:unsent, notebook_key, none) }
  @latest_text = find_latest()
  true
}
