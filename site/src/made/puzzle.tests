import ../shifts/campaign { shifts }
import ../shifts/samples { sprawl, tiny }

test "a copy of a shift has the same plan, crew and start" {
  for shift in shifts + [tiny, sprawl] {
    copied = Design.of(shift).puzzle.bare_shift()
    expect copied.plan == shift.plan and copied.crew == shift.crew
    expect copied.start() == shift.start()
  }
}

fn site(place: Place, left: Int, top: Int, right: Int, bottom: Int) -> Site {
  Site { room: Room { place, left, top, right, bottom }, is_dusty: false, is_empty: false }
}

test "rooms have to be on the grid, apart, different, in reading order and true to their kind" {
  hub = site(:hub, 1, 0, 2, 1)
  expect Puzzle.of([hub, site(:lab, 3, 1, 3, 2)], [], []) is not none
  misfits = [
    site(:lab, 3, 1, 4, 1),
    site(:lab, 3, 1, 3, 3),
    site(:lab, 3, 2, 2, 2),
    site(:lab, 0, 1, 1, 1),
    site(:hub, 3, 1, 3, 1),
    site(:lab, 0, 0, 0, 0),
    site(:breach, 3, 1, 3, 1),
    Site { ..site(:landing_pad, 3, 1, 3, 1), is_empty: true },
  ]
  for misfit in misfits { expect Puzzle.of([hub, misfit], [], []) is none }
}

fn gate(column: Int, row: Int, leads_down: Bool) -> Gate {
  Gate { gap: Gap { row, leads_down, column } }
}

test "doors have to be in reading order, and each has to join its own two rooms" {
  sites = [site(:hub, 0, 0, 0, 1), site(:lab, 1, 0, 1, 1), site(:galley, 0, 2, 0, 2)]
  (upper, lower, down) = (gate(0, 0, false), gate(0, 1, false), gate(0, 1, true))
  expect Puzzle.of(sites, [upper, down], []) is not none
  misfits: List<List<Gate>> = [
    [down, upper],
    [upper, lower],
    [upper, upper],
    [gate(0, 0, true)],
    [gate(1, 0, false)],
  ]
  for gates in misfits { expect Puzzle.of(sites, gates, []) is none }
}

test "nobody is in the crew twice, or starts in a room that isn't there" {
  (sites, cook) = ([site(:hub, 0, 0, 0, 0)], Hand { person: :cook, starts_in: :hub })
  expect Puzzle.of(sites, [], [cook]) is not none
  expect Puzzle.of(sites, [], [cook, cook]) is none
  expect Puzzle.of(sites, [], [Hand { ..cook, starts_in: :lab }]) is none
}
