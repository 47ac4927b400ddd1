// The fewest changes that each shift has been won in, as a plain value.
import json { Json }
import ./rules/stars
import ./salvage
import ./shifts/campaign { shifts }
import ./shifts/shift { Shift }

// What the 13 shifts' scores are saved under.
pub const name = "scores"

// Shifts are saved by title, so that adding one doesn't move anyone's scores.
pub data Scores { fewest_changes: Map<Text, Int> = Map() }
Scores is Json { is_saved = true }

// A damaged score is left out, and harms no other.
pub fn read(text: Str) -> Scores? {
  if json.try_decode<Scores>(text) is some(whole) { return whole }
  doc = try salvage.parse(text)
  var found = Scores {}
  for member in try doc.at("fewest_changes").as_object() {
    found.fewest_changes[member.name] = salvage.score(member.value) else continue
  }

  found
}

pub fn Scores.best(self, title: Str, par: Int) -> Int? {
  claim if @fewest_changes.get(title) is some(saved) and saved >= par {
    result == saved
  } else {
    result is none
  }

  stars.believed(@fewest_changes.get(title), par)
}

pub fn Scores.keep_best(edit self, title: Str, par: Int, changes: Int) {
  claim @fewest_changes.get(title) == min(changes, (old self).best(title, par) else changes)
  claim every other: Text {
    other == title or @fewest_changes.get(other) == (old @fewest_changes).get(other)
  }

  // No score that could be real is ever lost, or replaced by a worse one.
  claim every other, was in old @fewest_changes {
    (other == title and was < par) or (@fewest_changes.get(other) is some(now) and now <= was)
  }

  // Whatever was saved before, a win always counts.
  claim if changes >= par { @best(title, par) is some(now) and now <= changes }

  @fewest_changes[title] = stars.better(@fewest_changes.get(title), par, changes)
}

spec fn Scores.is_as_good(self, other: Scores, shift: Shift) -> Bool {
  was = other.best(shift.title, shift.par) else return true
  @best(shift.title, shift.par) is some(now) and now <= was
}

pub fn Scores.with_wins(self, wins: Scores) -> Scores {
  // Every score that counts, in either of the two, is kept or bettered.
  claim every shift in shifts {
    result.is_as_good(self, shift) and result.is_as_good(wins, shift)
  }

  var all = self
  for at, shift in shifts {
    invariant every it in shifts { all.is_as_good(self, it) }
    invariant every it in shifts[..at] { all.is_as_good(wins, it) }

    changes = wins.best(shift.title, shift.par) else continue
    all.keep_best(shift.title, shift.par, changes)
  }

  all
}
