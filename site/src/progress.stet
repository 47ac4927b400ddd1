// What the browser remembers between visits.
import json { Json }
import storage
import ./my_shifts
import ./pick { Pick }
import ./rules/game { Game }
import ./rules/stars
import ./shifts/campaign { shifts }
import ./shifts/shift { Shift }

// Shifts are saved by title, so that adding one doesn't move anyone's scores.
data Scores { fewest_changes: Map<Text, Int> = Map() }
Scores is Json

fn Scores.best(self, title: Str, par: Int) -> Int? {
  claim if @fewest_changes.get(title) is some(saved) and saved >= par {
    result == saved
  } else {
    result is none
  }

  stars.believed(@fewest_changes.get(title), par)
}

fn Scores.keep_best(edit self, title: Str, par: Int, changes: Int) {
  claim @fewest_changes.get(title) == min(changes, (old self).best(title, par) else changes)
  claim every other: Text {
    other == title or @fewest_changes.get(other) == (old @fewest_changes).get(other)
  }

  // No score that could be real is ever lost, or replaced by a worse one.
  claim every other, was in old @fewest_changes {
    (other == title and was < par) or (@fewest_changes.get(other) is some(now) and now <= was)
  }

  // Whatever was saved before, a win always counts.
  claim if changes >= par { @best(title, par) is some(now) and now <= changes }

  @fewest_changes[title] = stars.better(@fewest_changes.get(title), par, changes)
}

live scores = storage.slot("scores", Scores {})
live last_played = storage.slot("last-played", "")

pub live total_stars = shifts.sum(shift => stars_of(shift))
pub live is_all_done = shifts.all(shift => best_of(shift) is not none)

pub fn best_of(shift: Shift) -> Int? { @scores.value.best(shift.title, shift.par) }

pub fn stars_of(shift: Shift) -> Int {
  best = best_of(shift) else return 0
  stars.earned(best, shift.par)
}

// Only a win is ever saved, and only under the shift that it's a game of.
pub fn record(pick: Pick, game: Game) {
  proved require game.station.status() == :complete and game.start == pick.shift().start()

  shift = pick.shift()
  match pick {
    :numbered(_) => @scores.change(it => it.keep_best(shift.title, shift.par, game.changes))
    :made(made) => my_shifts.record(made, game.changes)
  }
}

pub fn last_played_name() -> Text { @last_played.value }

pub fn last_shift_index() -> Size {
  shifts.find_where(shift => shift.title == @last_played.value) else 0
}

pub fn remember_playing(pick: Pick) { @last_played.set(pick.saved_name()) }
