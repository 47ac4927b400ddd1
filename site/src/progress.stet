// The stars that the player has in the 13 shifts, and the scoring of any shift's win.
import ./my_shifts
import ./pick { Pick }
import ./rules/game { Game }
import ./rules/stars
import ./saving
import ./scores { Scores }
import ./shifts/campaign { shifts }
import ./shifts/shift { Shift }
import ./unsaved

live stored = saving.setting(scores.name, Scores {}, scores.read)
live best_scores = unsaved.join_scores(@stored.value)

pub live total_stars = shifts.sum(shift => stars_of(shift))
pub live is_all_done = shifts.all(shift => best_of(shift) is not none)

pub fn best_of(shift: Shift) -> Int? { @best_scores.best(shift.title, shift.par) }

pub fn stars_of(shift: Shift) -> Int {
  best = best_of(shift) else return 0
  stars.earned(best, shift.par)
}

// Only a win is ever saved, and only under the shift that it's a game of.
pub fn record(pick: Pick, game: Game) {
  proved require game.station.status() == :complete and game.start == pick.shift().start()

  unsaved.hold_win(pick.saved_name(), pick.shift().par, game.changes, () => match pick {
    :numbered(_) => @stored.save(unsaved.join_scores(@stored.newest()))
    :made(made) => my_shifts.save_score(made)
  })
}
