// A way is a list of doors to change in turn. A game's score and the solver's answer are both
// claimed in these terms.
import ./station { Station }

// Where one change leads, or none if it's refused.
pub fn after(station: Station, door: Size) -> Station? {
  require door < station.base.doors.size
  claim match station.switch(door) {
    :made(change) => result == change.station
    :refused(_) => result is none
  }

  match station.switch(door) {
    :made(change) => change.station
    :refused(_) => none
  }
}

// Where these changes lead, if each of them is made before the shift is over.
pub spec fn played(start: Station, doors: [Size]) -> Station? {
  last = doors.last() else return start
  before = try played(start, doors[..doors.size - 1])
  if before.status() == :under_way and last < before.base.doors.size {
    after(before, last)
  } else {
    none
  }
}

pub spec fn wins(start: Station, doors: [Size]) -> Bool {
  played(start, doors) is some(end) and end.status() == :complete
}

// The changes that stand once these doors have been pressed in turn. A press that's refused, or
// that comes after the shift is over, makes none.
pub spec fn standing(start: Station, doors: [Size]) -> [Size] {
  last = doors.last() else return []
  earlier = standing(start, doors[..doors.size - 1])
  if played(start, earlier + [last]) is none { earlier } else { earlier + [last] }
}

// If a way can be played, so can any beginning of it.
pub proof fn beginning_plays(start: Station, doors: [Size], count: Size) {
  require count <= doors.size
  claim if played(start, doors) is not none { played(start, doors[..count]) is not none }

  if count < doors.size { beginning_plays(start, doors[..doors.size - 1], count) }
}

// If a way can be played, all of it stands.
pub proof fn way_stands(start: Station, doors: [Size]) {
  claim if played(start, doors) is not none { standing(start, doors) == doors }

  if doors.size > 0 { way_stands(start, doors[..doors.size - 1]) }
}

// So does one that the doors begin with, whatever is pressed after it.
pub proof fn beginning_stands(start: Station, doors: [Size], count: Size) {
  require count <= doors.size
  claim if played(start, doors[..count]) is not none {
    standing(start, doors).size >= count and standing(start, doors)[..count] == doors[..count]
  }

  if count < doors.size {
    beginning_stands(start, doors[..doors.size - 1], count)
  } else {
    way_stands(start, doors)
  }
}
