// Decides whether a design can be played. Only this file can make a Made, and only a Made can be
// played, so the claims here hold whatever a link or the browser's storage has in it.
import ../rules/solver { Answer, Search }
import ../rules/ways
import ../shifts/shift { Shift }
import ./faults { Fault }
import ./puzzle { Design, Puzzle }

// A design that has passed the check.
pub type Made { pub readonly design: Design, pub readonly par: Int }
  // Some way wins it in par, and none does in fewer.
  claim any way: List<Size> { ways.wins(@design.puzzle.start(), way) and way.size == @par }
  claim every way: List<Size> {
    if ways.wins(@design.puzzle.start(), way) { way.size >= @par }
  }

pub fn Made.shift(self) -> Shift {
  claim result.title == @design.title and result.par == @par
  claim if @design.puzzle.start() returns searched {
    if result.start() returns played { played == searched }
  }

  Shift {
    ..@design.puzzle.bare_shift(),
    title: @design.title,
    brief: "A player made this shift, and it can be won.",
    par: @par,
  }
}

// How a search ended. It has no answer if it gave up.
pub type Finding { puzzle: Puzzle, answer: Answer? }
  claim if @answer is some(answer) { solver.is_right(@puzzle.start(), answer) }

// The search for a puzzle's par.
pub type Trial { puzzle: Puzzle, search: Search }
  claim @search.start == @puzzle.start()

// Returns none for a puzzle that has a fault, since there's then nothing to search.
pub fn Trial.of(puzzle: Puzzle) -> Trial? {
  if not faults.of_puzzle(puzzle).is_empty() { return none }
  Trial { puzzle, search: Search(puzzle.start()) }
}

// Does one slice of the search, and returns none if there's more to do.
pub fn Trial.think(edit self) -> Finding? {
  match @search.think() {
    :thinking => none
    :answered(answer) => Finding { puzzle: @puzzle, answer }
    :gave_up => Finding { puzzle: @puzzle, answer: none }
  }
}

pub type Verdict = faulty(List<Fault>) | thinking | hopeless | gave_up | fit(Made)

// A finding that's about another puzzle counts as none.
pub fn verdict(design: Design, finding: Finding?) -> Verdict {
  claim if result is :fit(made) { made.design == design and faults.of(design).is_empty() }
  claim if faults.of(design).is_empty()
      and finding is some(known)
      and known.puzzle == design.puzzle
      and known.answer is some(:solved(_)) {
    result is :fit(_)
  }

  claim if result is :hopeless {
    every way: List<Size> { not ways.wins(design.puzzle.start(), way) }
  }

  found = faults.of(design)
  if not found.is_empty() { return :faulty(found) }
  known = finding else return :thinking
  if known.puzzle != design.puzzle { return :thinking }
  match known.answer {
    some(:solved(way)) => :fit(Made { design, par: way.size })
    some(:hopeless) => :hopeless
    none => :gave_up
  }
}
