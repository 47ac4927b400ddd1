// Texts that each have a key to themselves in the browser, so that neither saving one nor finding
// it damaged can touch another. If the browser won't take one, the tab holds it until a reload.
import storage

// A text that the browser hasn't taken, with the one that was there then.
data Unsaved { text: Text, replaces: Text? }

var unsaved = Map<Text, Unsaved>()

pub fn get(name: Str) -> Text? {
  saved = Storage.get(:local, name)

  // If the text has changed since, another tab has written it later than this one did.
  if @unsaved.get(name) is some(own) and own.replaces == saved { own.text } else { saved }
}

pub fn set(name: Str, text: Str) {
  if Storage.set(:local, name, text) {
    _ = @unsaved.swap_remove(name)
  } else {
    @unsaved[name] = Unsaved { text, replaces: Storage.get(:local, name) }
  }
}

pub fn remove(name: Str) {
  _ = @unsaved.swap_remove(name)

  // This only fails if the page is allowed no storage, and then there's nothing to remove.
  _ = Storage.set(:local, name, none)
}

pub fn names_starting(prefix: Str) -> List<Text> {
  Set.of(Storage.keys(:local) + @unsaved.keys()).keys().filter(name => name.starts_with(prefix))
}

// This draws nothing. Only a slot can tell the player that the browser can't save, and only a view
// can have a slot for each key. So a text that failed gets a second try here.
pub view Savers() {
  for name, _ in @unsaved key name { <Saver name={name}/> }
}

view Saver(name: Str) {
  live slot = storage.slot(name, "", from_text: read_plainly, to_text: write_plainly)

  task save_changes {
    restart on @unsaved.get(name)

    try_again(@slot, name)
  }
}

fn read_plainly(text: Str) -> Text? { text }

fn write_plainly(text: Text) -> Text { text }

fn try_again(slot: storage.slot<Text>, name: Str) {
  own = @unsaved.get(name) else return
  slot.set(own.text)
  if not slot.has_failed { _ = @unsaved.swap_remove(name) }
}
