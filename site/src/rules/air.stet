// Where there's air. Rooms that are connected all have it, or all lack it.
import ./base { Base }
import ./spread

pub fn airless(has_air: [Bool]) -> List<Bool> {
  claim result.size == has_air.size
    and every room in 0..result.size { result[room] != has_air[room] }

  has_air.map(it => not it)
}

// A leak beats an air plant, and an air plant beats a room that's merely empty.
pub spec fn keeps_air(base: Base, open: [Bool], had_air: [Bool], room: Int) -> Bool {
  not spread.is_connected(base.doors, open, base.leaks(), room)
    and (spread.is_connected(base.doors, open, base.air_plants(), room)
      or not spread.is_connected(base.doors, open, airless(had_air), room))
}

// Returns which rooms have air, once it has flowed through the open doors.
pub fn settled(base: Base, open: [Bool], had_air: [Bool]) -> List<Bool> {
  proved require open.size == base.doors.size and had_air.size == base.rooms.size
  claim result.size == base.rooms.size
  claim every room in 0..result.size { result[room] == keeps_air(base, open, had_air, room) }
  claim spread.is_even(base.doors, open, result)
  claim every room in 0..result.size {
    if base.rooms[room].leaks() { not result[room] }
  }

  is_leaking = spread.reached(base.doors, open, base.leaks())
  is_supplied = spread.reached(base.doors, open, base.air_plants())
  is_drained = spread.reached(base.doors, open, airless(had_air))
  List.filled_by(
    base.rooms.size,
    room => not is_leaking[room] and (is_supplied[room] or not is_drained[room]),
  )
}

// The route that's to blame when a room loses its air. It starts at a leak if it can, since an air
// plant would have made up for any other source.
pub spec fn is_vacuum_route(
  base: Base,
  open: [Bool],
  had_air: [Bool],
  route: [Int],
  room: Int,
) -> Bool {
  if spread.is_connected(base.doors, open, base.leaks(), room) {
    spread.is_best(base.doors, open, base.leaks(), route, room)
  } else {
    spread.is_best(base.doors, open, airless(had_air), route, room)
  }
}

pub fn vacuum_route(base: Base, open: [Bool], had_air: [Bool], room: Size) -> List<Int> {
  proved require open.size == base.doors.size and had_air.size == base.rooms.size
  proved require room < base.rooms.size and not keeps_air(base, open, had_air, room)
  claim is_vacuum_route(base, open, had_air, result, room)

  if spread.routes(base.doors, open, base.leaks())[room] is some(route) { return route }
  spread.routes(base.doors, open, airless(had_air))[room] else panic("the room keeps its air")
}
