// Reads and writes the browser's storage, as plain texts or as a `setting` that every tab follows.
// Each has a key to itself, so that neither saving one nor finding it damaged can touch another.
// What the browser refuses is held by unsaved.stet, and reads back as if it had been saved.
import json { Json }
import storage
import ./unsaved

pub fn get(name: Str) -> Text? {
  if unsaved.text(name) is some(held) { return held }
  Storage.get(:local, name)
}

// Returns false if the browser wouldn't take it. Call this even if `get` already gives the text,
// which may not have been saved.
pub fn set(name: Str, text: Str) -> ignorable Bool {
  is_saved = Storage.get(:local, name) == text or Storage.set(:local, name, text)
  if is_saved { unsaved.drop(name) } else { unsaved.hold_text(name, text) }
  is_saved
}

pub fn remove(name: Str) {
  unsaved.drop(name)

  // This only fails if the page is allowed no storage, and then there's nothing to remove.
  _ = Storage.set(:local, name, none)
}

pub fn names_starting(prefix: Str) -> List<Text> {
  Set.of(Storage.keys(:local) + unsaved.names()).keys().filter(name => name.starts_with(prefix))
}

// Keeps a text that couldn't be read, if there's room, in case someone wants to mend it by hand.
fn set_aside(name: Str, text: Str) { _ = Storage.set(:local, "{name}.unread", text) }

// A value that's kept as JSON, and is the same in every tab. Use this in place of `storage.slot`,
// which stops hearing other tabs once a save has failed.
pub helper setting<T: Json + Copy + Owned + Equal>(
  name: Str,
  default: T,
  from_text: fn(Str) -> T?,
  on.outside_change,
) {
  pub var value = newest()
  live other_tabs = storage.watch(name, on.outside_change: catch_up())

  pub fn newest() -> T { from_text(get(name) else return default) else default }

  pub fn save(next: T) -> ignorable Bool {
    before = get(name)
    @value = next
    if not set(name, json.encode(next)) { return false }
    if before is some(text) and from_text(text) is none { set_aside(name, text) }
    true
  }

  fn catch_up() {
    if newest() == @value { return }
    @value = newest()
    on.outside_change()
  }
}
