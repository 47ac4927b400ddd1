import ../rules/model { model_changes_left }
import ../shifts/campaign { shifts }
import ../shifts/samples { endless, tiny }
import ../shifts/shift { Hand }
import ./edits { edited }
import ./faults { dusted, model_start, opened, random_puzzle, tiny_with }

fn finding_for(puzzle: Puzzle) -> Finding? {
  var trial = try Trial.of(puzzle)
  loop {
    if trial.think() is some(finding) { return finding }
  }
}

pub fn judged(design: Design) -> Verdict { verdict(design, finding_for(design.puzzle)) }

fn par_of(design: Design) -> Int? {
  if judged(design) is :fit(made) { made.shift().par } else { none }
}

test "copies of the 13 shifts get their pars" {
  for i, par in [3, 6, 6, 7, 6, 7, 8, 7, 8, 9, 10, 10, 13] {
    expect par_of(Design.of(shifts[i])) == par
  }
}

test "the last shift can't be won without Oona's suit" {
  last = Design.of(shifts[12])
  unsuited = edited(last.puzzle, [:put_person(Hand { person: :astronomer, starts_in: :lab })])
  expect judged(Design { ..last, puzzle: unsuited }) == :hopeless
}

expect par_of(Design.of(tiny)) == 3
expect judged(tiny_with([dusted(0)])) == :hopeless
expect judged(tiny_with([opened(0), opened(1)])) == :faulty([:clash(:amber, [0, 1])])
expect judged(Design { ..Design.of(tiny), title: "" }) == :faulty([:no_title])

test "a search that gives up isn't taken for a shift that can't be won" {
  set_time_limit(120s)
  expect judged(Design.of(endless)) == :gave_up
}

test "another puzzle's answer is never used" {
  expect verdict(tiny_with([dusted(0)]), finding_for(Design.of(tiny).puzzle)) == :thinking
}

test "a plain search agrees on random puzzles" {
  set_time_limit(120s)
  puzzle = random_puzzle(u64(each(0..120)))
  outcome = judged(Design { title: "Random", puzzle })
  if outcome is :faulty(_) { return }
  start = model_start(puzzle) else panic("a puzzle with no fault has no start")
  match model_changes_left(start.base, start.state)[start.state] {
    some(par) => expect outcome is :fit(made) and made.par == par and made.shift().start() == start
    none => expect outcome == :hopeless
  }
}
