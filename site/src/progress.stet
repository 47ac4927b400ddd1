// What the browser remembers between visits.
import json { Json }
import storage
import ./rules/stars
import ./shifts/campaign { shifts }
import ./shifts/shift { Shift }

// Shifts are saved by title, so that adding one doesn't move anyone's scores.
data Scores { fewest_changes: Map<Text, Int> = Map() }
Scores is Json

live scores = storage.slot("scores", Scores {})
live last_played = storage.slot("last-played", "")

pub live total_stars = shifts.sum(shift => stars_of(shift))
pub live is_all_done = shifts.all(shift => best_of(shift) is not none)

pub fn best_of(shift: Shift) -> Int? { @scores.value.fewest_changes.get(shift.title) }

pub fn stars_of(shift: Shift) -> Int {
  best = best_of(shift) else return 0
  stars.earned(best, shift.par)
}

pub fn record(shift: Shift, changes: Int) {
  @scores.change(it => {
    edit best = it.fewest_changes.get_or_insert(shift.title, changes)
    best = min(best, changes)
  })
}

pub fn last_shift_index() -> Size {
  shifts.find_where(shift => shift.title == @last_played.value) else 0
}

pub fn remember_playing(shift: Shift) { @last_played.set(shift.title) }
