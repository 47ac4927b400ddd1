// The stars that the player has in the 13 shifts, and the scoring of any shift's win.
import ./my_shifts
import ./pick { Pick }
import ./rules/game { Game }
import ./rules/stars
import ./saving
import ./scores { Scores }
import ./shifts/campaign { shifts }
import ./shifts/shift { Shift }

live stored = saving.setting("scores", Scores {}, scores.read)

// These are kept apart, so that they outlast whatever another tab saves.
var unsaved_wins = Scores {}

live best_scores = @stored.value.with_wins(@unsaved_wins)

pub live total_stars = shifts.sum(shift => stars_of(shift))
pub live is_all_done = shifts.all(shift => best_of(shift) is not none)

pub fn best_of(shift: Shift) -> Int? { @best_scores.best(shift.title, shift.par) }

pub fn stars_of(shift: Shift) -> Int {
  best = best_of(shift) else return 0
  stars.earned(best, shift.par)
}

// Only a win is ever saved, and only under the shift that it's a game of.
pub fn record(pick: Pick, game: Game) {
  proved require game.station.status() == :complete and game.start == pick.shift().start()

  shift = pick.shift()
  match pick {
    :numbered(_) => {
      @unsaved_wins.keep_best(shift.title, shift.par, game.changes)
      is_saved = @stored.save(@stored.newest().with_wins(@unsaved_wins))
      if is_saved { @unsaved_wins = Scores {} } else { saving.warn_again() }
    }
    :made(made) => my_shifts.record(made, game.changes)
  }
}
