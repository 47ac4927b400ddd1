// How a completed shift is rated.

pub const most = 3

// This many changes over par still earns two stars.
pub const leeway = 2

pub fn earned(changes: Int, par: Int) -> Int {
  claim 1 <= result <= 3
  claim (result == 3) == (changes <= par) and (result == 1) == (changes > par + 2)

  if changes <= par { most } else if changes <= par + leeway { 2 } else { 1 }
}

expect [6, 7, 8, 9].map(changes => earned(changes, 6)) == [3, 2, 2, 1]
