import ./base { Role }
import ./doors { Door }

// 0 - 1 - 2 - 3
// |       |
// 4 - 5 - 6      Room 5 is the suit room.
const loop_base = Base {
  rooms: [:ordinary, :ordinary, :ordinary, :ordinary, :ordinary, :suit_room, :ordinary],
  doors: [(0, 1), (1, 2), (2, 3), (0, 4), (4, 5), (5, 6), (6, 2)].map(
    ((first_room, second_room)) => Door { first_room, second_room }
  ),
}

const walker = Member { room: 0, post: 3 }

fn route_with(open_doors: [Int]) -> List<Int> {
  walker.route(loop_base, List.filled_by(7, door => open_doors.has(door)))
}

test "someone walks all the way to their post by the shortest open route" {
  expect route_with([0, 1, 2, 3, 4, 5, 6]) == [0, 1, 2, 3]
  expect route_with([1, 2, 3, 4, 5, 6]) == [0, 4, 5, 6, 2, 3]
}

test "someone who can't get all the way waits as near as they can" {
  expect route_with([0, 2]) == [0, 1]
  expect route_with([3, 4, 5]) == [0, 4, 5, 6]
}

test "nobody wanders to a room that's no nearer" {
  expect route_with([]) == [0]
  expect route_with([3, 4]) == [0]
}

test "of two rooms that are as near to the post, the shorter walk wins" {
  expect route_with([0, 3, 4, 5]) == [0, 1]
}

// 0 - 1
// |   |
// 2 - 3      Room 2 is the suit room, and its doors are listed first.
const square = Base {
  rooms: [:ordinary, :ordinary, :suit_room, :ordinary],
  doors: [(0, 2), (2, 3), (0, 1), (1, 3)].map(((first_room, second_room)) => Door {
    first_room,
    second_room,
  }),
}

test "of two walks that are as long, the one to the earlier room wins" {
  expect walker.route(square, [true, false, true, false]) == [0, 1]
}

test "of two ways to the same room, the one through the earlier room wins, even over a suit" {
  expect walker.route(square, [true; 4]) == [0, 1, 3]
}

test "someone whose post has no door stays where they are" {
  annex = Base { ..square, rooms: square.rooms + [Role.ordinary] }
  expect Member { room: 3, post: 4 }.route(annex, [true; 4]) == [3]
}

test "only a walk through the suit room gives a suit, which is then kept" {
  expect walker.walked(loop_base, [0, 1, 2]) == Member { room: 2, post: 3 }
  suited = walker.walked(loop_base, [0, 4, 5, 6])
  expect suited == Member { room: 6, post: 3, has_suit: true }
  expect suited.walked(loop_base, [6, 2]).has_suit
}
