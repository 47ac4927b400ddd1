// Door 1 is on both interlocks, and door 3 is on neither.
const doors: List<Door> = [
  Door { first_room: 0, second_room: 1, interlocks: [:amber] },
  Door { first_room: 1, second_room: 2, interlocks: [:amber, :cyan] },
  Door { first_room: 2, second_room: 3, interlocks: [:cyan] },
  Door { first_room: 3, second_room: 4 },
]

test "opening a door shuts its partners on each of its interlocks" {
  expect switched(doors, [true, false, true, true], 1) == [false, true, false, true]
}

test "doors that only have a partner in common can be open together" {
  expect switched(doors, [true, false, false, false], 2) == [true, false, true, false]
}

test "shutting a door moves no other" {
  expect switched(doors, [true, false, true, true], 0) == [false, false, true, true]
}
