// Keeps each shift's game in the browser, as the doors that led to it.
import json { Json }
import ./pick { Pick }
import ./rules/game { Game }
import ./saving

data Kept { doors: List<Size> = [] }
Kept is Json { is_saved = true }

fn key_of(saved_name: Str) -> Text { "game/{saved_name}" }

// Anyone can have edited these, so they mean nothing until the rules have played them.
pub fn way_of(pick: Pick) -> List<Size> {
  text = saving.get(key_of(pick.saved_name())) else return []
  json.try_decode<Kept>(text)?.doors else []
}

// A game is only ever kept under the shift that it's a game of.
pub fn keep(pick: Pick, game: Game) {
  proved require game.start == pick.shift().start()

  saving.set(key_of(pick.saved_name()), json.encode(Kept { doors: game.way }))
}

pub fn forget(saved_name: Str) { saving.remove(key_of(saved_name)) }
