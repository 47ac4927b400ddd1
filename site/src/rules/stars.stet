// How a completed shift is rated.

pub const most = 3

// This many changes over par still earns two stars.
pub const leeway = 2

pub fn earned(changes: Int, par: Int) -> Int {
  claim 1 <= result <= 3
  claim (result == 3) == (changes <= par) and (result == 1) == (changes > par + 2)

  if changes <= par { most } else if changes <= par + leeway { 2 } else { 1 }
}

// Nobody can win in fewer changes than par, so such a score counts as none.
pub fn believed(saved: Int?, par: Int) -> Int? {
  claim if saved is some(score) and score >= par { result == score } else { result is none }

  if (try saved) >= par { saved } else { none }
}

// The score to keep after a win.
pub fn better(saved: Int?, par: Int, changes: Int) -> Int {
  claim result == if saved is some(score) and par <= score < changes { score } else { changes }

  min(changes, believed(saved, par) else changes)
}

expect [6, 7, 8, 9].map(changes => earned(changes, 6)) == [3, 2, 2, 1]
