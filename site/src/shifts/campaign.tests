import ../rules/model { model_changes_left, model_switch, model_verdict }
import ../rules/solver
import ../rules/station { Station }

// A best way through each shift, found by a separate program.
pub const solutions: List<Text> = [
  "cad", "aedbce", "acebde", "badefbc", "fgabec", "eadgcfa", "adbcfeda", "aehigfc", "caegdbcf",
  "fhegbadcf", "beadgdfdbc", "cefghbdace", "bcdgaedabfcde",
]

fn played(shift: Shift, letters: Str) -> Station {
  var station = shift.start()
  for letter in letters.bytes {
    expect station.status() == :under_way
    :made(change) = station.switch(Int(letter - 'a')) else panic("{Char(letter)} was refused")
    station = change.station
  }

  station
}

test "every shift can be completed in par" {
  for i, shift in shifts {
    expect solutions[i].size == shift.par
    expect played(shift, solutions[i]).status() == :complete
  }
}

test "no shift can be completed under par" {
  shift = shifts[each(0..shifts.size)]
  :solved(doors) = solver.solve(shift.start()) else panic("{shift.title} has no solution")
  expect doors.size == shift.par
  letters = doors.map(door => shift.plan.doorways[door].letter).join("")
  expect played(shift, letters).status() == :complete
}

// The solver is asked about up to this many of each shift's positions, which are evenly spread.
const positions_to_try = 300

test "a plain search agrees on each par, and on the hints from all over each shift" {
  set_time_limit(120s)
  shift = shifts[each(0..shifts.size)]
  start = shift.start()
  changes_left = model_changes_left(start.base, start.state)
  expect changes_left[start.state] == shift.par

  states = changes_left.keys()
  for i in 0..states.size by states.size.ceil_div(positions_to_try) {
    station = Station.start(start.base, states[i]) else panic("play led to a bad position")
    match solver.solve(station) {
      :hopeless => expect changes_left[states[i]] is none
      :solved(doors) => {
        expect changes_left[states[i]] == doors.size
        var state = states[i]
        for door in doors {
          expect model_verdict(start.base, state) == :going
          state = (model_switch(start.base, state, door) else panic("a hint was refused")).0
        }

        expect model_verdict(start.base, state) == :won
      }
    }
  }
}

test "the solver knows when dust has cut the botanist off" {
  expect solver.solve(played(shifts[2], "d")) == :hopeless
}

test "doors are lettered in reading order, and every interlock has two doors or more" {
  for shift in shifts {
    letters = shift.plan.doorways.map(doorway => doorway.letter).join("")
    expect "abcdefghijklmn".starts_with(letters)
    for doors in shift.interlocks {
      expect doors.size >= 2 and doors.bytes.all(letter => letters.has(letter))
    }
  }
}

test "nobody starts with a walk that they could already have taken" {
  for shift in shifts {
    station = shift.start()
    for member in station.state.crew {
      expect member.route(station.base, station.state.open) == [member.room]
    }
  }
}

test "no two doors join the same rooms" {
  for shift in shifts {
    for doorway in shift.plan.doorways {
      expect shift.plan.doorway_between(doorway.second_room, doorway.first_room) == doorway
    }
  }
}

test "no two shifts have the same title, which is what their scores are saved under" {
  expect Set.of(shifts.map(shift => shift.title)).size == shifts.size
}

// A start ignores any that its plan lacks.
test "every door and room that a shift starts open, dusty or empty is on its plan" {
  for shift in shifts {
    letters = shift.plan.doorways.map(doorway => doorway.letter).join("")
    expect shift.open.bytes.all(letter => letters.has(letter))
    for place in shift.dusty + shift.airless {
      expect shift.plan.rooms.any(room => room.place == place)
    }
  }
}

test "none of the 13 has a door on all three interlocks, though a made shift may" {
  for shift in shifts {
    expect shift.start().base.doors.all(door => door.interlocks.size <= 2)
  }
}
