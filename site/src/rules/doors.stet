// Doors, and the interlocks that wire them together. A door or a room is known by its position in
// the base's list of them, and `open` has a flag for each door.

// An interlock is known by the color of its doors.
pub type Interlock = amber | cyan | pink

// A door may be wired to any number of interlocks, including none.
pub data Door { first_room: Size, second_room: Size, interlocks: List<Interlock> = [] }

pub fn Door.joins(self, one: Int, other: Int) -> Bool {
  (@first_room == one and @second_room == other) or (@first_room == other and @second_room == one)
}

pub fn Door.shares_interlock(self, other: Door) -> Bool {
  claim result == any lock: Interlock { @interlocks.has(lock) and other.interlocks.has(lock) }

  @interlocks.any(lock => other.interlocks.has(lock))
}

// No interlock has two doors open.
pub spec fn obeys_interlocks(doors: [Door], open: [Bool]) -> Bool {
  open.size == doors.size and every lock: Interlock {
    every i in 0..doors.size {
      every j in 0..i {
        not (open[i]
          and open[j]
          and doors[i].interlocks.has(lock)
          and doors[j].interlocks.has(lock))
      }
    }
  }
}

pub fn has_clash(doors: [Door], open: [Bool]) -> Bool {
  require open.size == doors.size
  claim result != obeys_interlocks(doors, open)

  for i in 0..doors.size {
    for j in 0..i {
      if open[i] and open[j] and doors[i].shares_interlock(doors[j]) { return true }
    }
  }

  false
}

// Returns which doors are open once the chosen one has been opened or shut.
pub fn switched(doors: [Door], open: [Bool], chosen: Size) -> List<Bool> {
  require open.size == doors.size and chosen < doors.size
  claim result.size == doors.size and result[chosen] != open[chosen]

  // Another door moves only to slam shut, and only when its partner opens.
  claim every i in 0..doors.size {
    if i != chosen {
      result[i] == (open[i] and not (result[chosen] and doors[i].shares_interlock(doors[chosen])))
    }
  }

  claim if obeys_interlocks(doors, open) { obeys_interlocks(doors, result) }

  is_opening = not open[chosen]
  List.filled_by(doors.size, i => {
    if i == chosen { return is_opening }
    open[i] and not (is_opening and doors[i].shares_interlock(doors[chosen]))
  })
}
