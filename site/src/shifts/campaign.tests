import ../rules/solver
import ../rules/station { Station }

// A best way through each shift, found by a separate program.
pub const solutions: List<Text> = [
  "cad", "aedbce", "acebde", "badefbc", "fgabec", "eadgcfa", "adbcfeda", "aehigfc", "caegdbcf",
  "fhegbadcf", "beadgdfdbc", "cefghbdace", "bcdgaedabfcde",
]

fn played(shift: Shift, letters: Str) -> Station {
  var station = shift.start()
  for letter in letters.bytes {
    expect station.status() == :under_way
    :made(change) = station.switch(Int(letter - 'a')) else panic("{Char(letter)} was refused")
    station = change.station
  }

  station
}

test "every shift can be completed in par" {
  for i, shift in shifts {
    expect solutions[i].size == shift.par
    expect played(shift, solutions[i]).status() == :complete
  }
}

test "no shift can be completed under par" {
  shift = shifts[each(0..shifts.size)]
  :solved(doors) = solver.solve(shift.start()) else panic("{shift.title} has no solution")
  expect doors.size == shift.par
  letters = doors.map(door => shift.plan.doorways[door].letter).join("")
  expect played(shift, letters).status() == :complete
}

test "the solver knows when dust has cut the botanist off" {
  expect solver.solve(played(shifts[2], "d")) == :hopeless
}

test "doors are lettered in reading order, and every interlock has two doors or more" {
  for shift in shifts {
    letters = shift.plan.doorways.map(doorway => doorway.letter).join("")
    expect "abcdefghijklmn".starts_with(letters)
    for doors in shift.interlocks {
      expect doors.size >= 2 and doors.bytes.all(letter => letters.has(letter))
    }
  }
}

test "nobody starts with a walk that they could already have taken" {
  for shift in shifts {
    station = shift.start()
    for member in station.state.crew {
      expect member.route(station.base, station.state.open) == [member.room]
    }
  }
}

test "no two doors join the same rooms" {
  for shift in shifts {
    for doorway in shift.plan.doorways {
      expect shift.plan.doorway_between(doorway.second_room, doorway.first_room) == doorway
    }
  }
}
