// What the browser remembers between visits.
import json { Json }
import ./my_shifts
import ./pick { Pick }
import ./rules/game { Game }
import ./rules/stars
import ./salvage
import ./saving
import ./shifts/campaign { shifts }
import ./shifts/shift { Shift }

// Shifts are saved by title, so that adding one doesn't move anyone's scores.
data Scores { fewest_changes: Map<Text, Int> = Map() }
Scores is Json { is_saved = true }

// A damaged score is left out, and harms no other.
fn read_scores(text: Str) -> Scores? {
  if json.try_decode<Scores>(text) is some(whole) { return whole }
  doc = try salvage.parse(text)
  var found = Scores {}
  for member in try doc.at("fewest_changes").as_object() {
    found.fewest_changes[member.name] = salvage.score(member.value) else continue
  }

  found
}

fn Scores.best(self, title: Str, par: Int) -> Int? {
  claim if @fewest_changes.get(title) is some(saved) and saved >= par {
    result == saved
  } else {
    result is none
  }

  stars.believed(@fewest_changes.get(title), par)
}

fn Scores.keep_best(edit self, title: Str, par: Int, changes: Int) {
  claim @fewest_changes.get(title) == min(changes, (old self).best(title, par) else changes)
  claim every other: Text {
    other == title or @fewest_changes.get(other) == (old @fewest_changes).get(other)
  }

  // No score that could be real is ever lost, or replaced by a worse one.
  claim every other, was in old @fewest_changes {
    (other == title and was < par) or (@fewest_changes.get(other) is some(now) and now <= was)
  }

  // Whatever was saved before, a win always counts.
  claim if changes >= par { @best(title, par) is some(now) and now <= changes }

  @fewest_changes[title] = stars.better(@fewest_changes.get(title), par, changes)
}

spec fn Scores.is_as_good(self, other: Scores, shift: Shift) -> Bool {
  was = other.best(shift.title, shift.par) else return true
  @best(shift.title, shift.par) is some(now) and now <= was
}

fn Scores.with_wins(self, wins: Scores) -> Scores {
  // Every score that counts, in either of the two, is kept or bettered.
  claim every shift in shifts {
    result.is_as_good(self, shift) and result.is_as_good(wins, shift)
  }

  var all = self
  for at, shift in shifts {
    invariant every it in shifts { all.is_as_good(self, it) }
    invariant every it in shifts[..at] { all.is_as_good(wins, it) }

    changes = wins.best(shift.title, shift.par) else continue
    all.keep_best(shift.title, shift.par, changes)
  }

  all
}

live stored = saving.setting("scores", Scores {}, read_scores)

// These are kept apart, so that they outlast whatever another tab saves.
var unsaved_wins = Scores {}

live scores = @stored.value.with_wins(@unsaved_wins)
live last_played = saving.setting("last-played", "", json.try_decode<Text>)

pub live total_stars = shifts.sum(shift => stars_of(shift))
pub live is_all_done = shifts.all(shift => best_of(shift) is not none)

pub fn best_of(shift: Shift) -> Int? { @scores.best(shift.title, shift.par) }

pub fn stars_of(shift: Shift) -> Int {
  best = best_of(shift) else return 0
  stars.earned(best, shift.par)
}

// Only a win is ever saved, and only under the shift that it's a game of.
pub fn record(pick: Pick, game: Game) {
  proved require game.station.status() == :complete and game.start == pick.shift().start()

  shift = pick.shift()
  match pick {
    :numbered(_) => {
      @unsaved_wins.keep_best(shift.title, shift.par, game.changes)
      is_saved = @stored.save(@stored.newest().with_wins(@unsaved_wins))
      if is_saved { @unsaved_wins = Scores {} } else { saving.warn_again() }
    }
    :made(made) => my_shifts.record(made, game.changes)
  }
}

pub fn last_played_name() -> Text { @last_played.value }

pub fn last_shift_index() -> Size {
  shifts.find_where(shift => shift.title == @last_played.value) else 0
}

pub fn remember_playing(pick: Pick) { @last_played.save(pick.saved_name()) }
