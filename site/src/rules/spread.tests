// Rooms 0 to 4 make a ring, whose doors are listed the long way round first. Room 5 has no door.
const ring: List<Door> = [
  Door { first_room: 0, second_room: 1 },
  Door { first_room: 1, second_room: 2 },
  Door { first_room: 3, second_room: 2 },
  Door { first_room: 3, second_room: 4 },
  Door { first_room: 4, second_room: 0 },
]

const only_first = [true, false, false, false, false, false]

test "a route takes the short way round" {
  found = routes(ring, [true; 5], only_first)
  expect found[2] == [0, 1, 2]
  expect found[3] == [0, 4, 3]
  expect found[5] is none
}

test "a route goes the long way round a shut door" {
  expect routes(ring, [true, true, true, true, false], only_first)[4] == [0, 1, 2, 3, 4]
}

test "a route starts from the nearest source" {
  expect routes(ring, [true; 5], [true, false, true, false, false, false])[3] == [2, 3]
}

test "shut doors stop the spread, in both directions" {
  expect reached(ring, [true, false, true, false, true], only_first)
    == [true, true, false, false, true, false]
}

test "nothing spreads without a source" {
  expect reached(ring, [true; 5], [false; 6]) == [false; 6]
}

test "of two routes that are as short, the one through the earlier room wins, whatever the doors' order" {
  square = [(0, 2), (2, 3), (0, 1), (1, 3)].map(((first_room, second_room)) => Door {
    first_room,
    second_room,
  })

  for doors in [square, square.reversed()] {
    expect routes(doors, [true; 4], [true, false, false, false])[3] == [0, 1, 3]
  }
}
