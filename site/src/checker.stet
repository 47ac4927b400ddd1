// Works out made shifts' pars, a slice at a time. What it finds is never saved, since anything
// that's saved can be edited.
import ./made/check { Finding, Trial, Verdict }
import ./made/puzzle { Design, Puzzle }

var findings = Map<Puzzle, Finding>()

// This is `:thinking` until something has waited for the puzzle's `search`.
pub fn verdict(design: Design) -> Verdict { check.verdict(design, @findings.get(design.puzzle)) }

pub fn search(puzzle: Puzzle) {
  var trial = Trial.of(puzzle) else return
  while not @findings.has(puzzle) {
    match trial.think() {
      some(finding) => @findings[puzzle] = finding
      none => await sleep(1ms)
    }
  }
}
