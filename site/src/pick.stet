// A shift that can be played, which is one of the 13 or one that a player has made.
import ./made/check { Made }
import ./made/link
import ./made/puzzle { Puzzle }
import ./shifts/campaign { shifts }
import ./shifts/shift { Shift }

pub const made_prefix = "made/"

pub type Pick = numbered(index: Size) | made(Made)

pub fn Pick.shift(self) -> Shift {
  match self {
    :numbered(index) => shifts[index]
    :made(made) => made.shift()
  }
}

// What its stars and its game are saved under.
pub fn Pick.saved_name(self) -> Text {
  match self {
    :numbered(index) => shifts[index].title
    :made(made) => name_of(made.design.puzzle)
  }
}

// This has the whole puzzle in it and no title, so no other shift can share it.
pub fn name_of(puzzle: Puzzle) -> Text {
  claim puzzle_named(result) == puzzle
  claim every shift in shifts { shift.title != result }

  "{made_prefix}{link.code_of(puzzle)}"
}

pub fn puzzle_named(name: Str) -> Puzzle? { link.from_code(try name.strip_prefix(made_prefix)) }
