// Keeps each shift's game in the browser, as the doors that led to it. Each has a key to itself, so
// neither saving one nor finding it damaged can touch another.
import json { Json }
import storage
import ./pick { Pick }
import ./rules/game { Game }
import ./shifts/campaign { shifts }

data Kept { doors: List<Size> = [] }
Kept is Json

// A game that this tab has changed and the browser hasn't taken, with the text that was there then.
data Unsaved { kept: Kept, replaces: Text? }

var unsaved = Map<Text, Unsaved>()

fn key_of(pick: Pick) -> Text { "game/{pick.saved_name()}" }

// Anyone can have edited these, so they mean nothing until the rules have played them.
pub fn way_of(pick: Pick) -> List<Size> {
  saved = Storage.get(:local, key_of(pick))

  // If the text has changed since, another tab has played this shift later than this one did.
  if @unsaved.get(key_of(pick)) is some(own) and own.replaces == saved { return own.kept.doors }
  text = saved else return []
  json.try_decode<Kept>(text)?.doors else []
}

// A game is only ever kept under the shift that it's a game of.
pub fn keep(pick: Pick, game: Game) {
  proved require game.start == pick.shift().start()

  name = key_of(pick)
  @unsaved[name] = Unsaved { kept: Kept { doors: game.way }, replaces: Storage.get(:local, name) }
}

// This draws nothing. It's a view because that's the only way to have a slot for each shift, and
// it's a slot that tells the player when the browser can't save.
pub view Savers() {
  for index in 0..shifts.size { <Saver name={key_of(:numbered(index))}/> }
}

view Saver(name: Str) {
  live slot = storage.slot(name, Kept {})

  task save_changes {
    restart on @unsaved.get(name)

    save(@slot, name)
  }
}

fn save(slot: storage.slot<Kept>, name: Str) {
  own = @unsaved.get(name) else return
  slot.set(own.kept)
  if not slot.has_failed { _ = @unsaved.swap_remove(name) }
}
