// Texts that each have a key to themselves in the browser, so that neither saving one nor finding
// it damaged can touch another. If the browser won't take one, the tab holds it until a reload.
import json { Json }
import storage

// A text that the browser hasn't taken, with the one that was there then.
data Unsaved { text: Text, replaces: Text? }

var unsaved = Map<Text, Unsaved>()

// A name is only warned of once, until it has been saved or this has gone up.
var warning_round = 0

// Otherwise a text that was overtaken would come back if the other tab undid its change.
live other_tabs = storage.watch("", on.outside_change: @unsaved.retain(is_newest))

// If the saved text has changed since, another tab has written it later than this one did.
fn is_newest(name: Text, own: Unsaved) -> Bool { own.replaces == Storage.get(:local, name) }

pub fn get(name: Str) -> Text? {
  if @unsaved.get(name) is some(own) and is_newest(name, own) { return own.text }
  Storage.get(:local, name)
}

// Returns false if the browser wouldn't take it. Call this even if `get` already gives the text,
// which may not have been saved.
pub fn set(name: Str, text: Str) -> ignorable Bool {
  if Storage.get(:local, name) == text or Storage.set(:local, name, text) {
    _ = @unsaved.swap_remove(name)
    return true
  }

  @unsaved[name] = Unsaved { text, replaces: Storage.get(:local, name) }
  false
}

// Tells the player that something isn't saved, even if they've dismissed that before.
pub fn warn_again() { @warning_round += 1 }

pub fn remove(name: Str) {
  _ = @unsaved.swap_remove(name)

  // This only fails if the page is allowed no storage, and then there's nothing to remove.
  _ = Storage.set(:local, name, none)
}

pub fn names_starting(prefix: Str) -> List<Text> {
  Set.of(Storage.keys(:local) + @unsaved.keys()).keys().filter(name => name.starts_with(prefix))
}

// Keeps a text that couldn't be read, if there's room, in case someone wants to mend it by hand.
fn set_aside(name: Str, text: Str) { _ = Storage.set(:local, "{name}.unread", text) }

// A value that's kept as JSON, and is the same in every tab. Use this in place of `storage.slot`,
// which stops hearing other tabs once a save has failed.
pub helper setting<T: Json + Copy + Owned + Equal>(
  name: Str,
  default: T,
  from_text: fn(Str) -> T?,
  on.outside_change,
) {
  pub var value = newest()
  live other_tabs = storage.watch(name, on.outside_change: catch_up())

  pub fn newest() -> T { from_text(get(name) else return default) else default }

  pub fn save(next: T) -> ignorable Bool {
    before = get(name)
    @value = next
    if not set(name, json.encode(next)) { return false }
    if before is some(text) and from_text(text) is none { set_aside(name, text) }
    true
  }

  fn catch_up() {
    if newest() == @value { return }
    @value = newest()
    on.outside_change()
  }
}

// This draws nothing. Only a `storage.slot` can tell the player that the browser can't save, and
// only a view can have one for each key. So a text that failed gets a second try here.
pub view Savers() {
  for name, _ in @unsaved key (name, @warning_round) { <Saver name={name}/> }
}

view Saver(name: Str) {
  live slot = storage.slot(name, "", from_text: read_plainly, to_text: write_plainly)

  task save_changes {
    restart on @unsaved.get(name)

    try_again(@slot, name)
  }
}

fn read_plainly(text: Str) -> Text? { text }

fn write_plainly(text: Text) -> Text { text }

fn try_again(slot: storage.slot<Text>, name: Str) {
  own = @unsaved.get(name) else return
  if not is_newest(name, own) { return }
  slot.set(own.text)
  if not slot.has_failed { _ = @unsaved.swap_remove(name) }
}
