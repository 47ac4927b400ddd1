import ./doors { Door }

// An air plant, two ordinary rooms and a breached one, in a row.
const row = Base {
  rooms: [:air_plant, :ordinary, :ordinary, :breached],
  doors: [
    Door { first_room: 0, second_room: 1 },
    Door { first_room: 1, second_room: 2 },
    Door { first_room: 2, second_room: 3 },
  ],
}

const third_is_empty = [true, true, false, false]

test "an empty room drains its neighbor" {
  expect settled(row, [false, true, false], third_is_empty) == [true, false, false, false]
  expect vacuum_route(row, [false, true, false], third_is_empty, 1) == [2, 1]
}

test "an air plant refills every room that it's connected to" {
  expect settled(row, [true, true, false], third_is_empty) == [true, true, true, false]
}

test "a leak empties even the air plant, and the route starts at the leak" {
  expect settled(row, [true; 3], third_is_empty) == [false; 4]
  expect vacuum_route(row, [true; 3], third_is_empty, 1) == [3, 2, 1]
}

test "once it's shut off from a leak, only the air plant refills itself" {
  expect settled(row, [false; 3], [false; 4]) == [true, false, false, false]
}
