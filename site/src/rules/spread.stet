// What spreads through open doors. Air, vacuum, dust and people all travel by this one search.
import ./doors { Door }

pub spec fn fits(doors: [Door], open: [Bool], room_count: Int) -> Bool {
  open.size == doors.size and every door in doors {
    door.first_room < room_count and door.second_room < room_count
  }
}

pub spec fn are_joined(doors: [Door], open: [Bool], one: Int, other: Int) -> Bool {
  any i in 0..doors.size { open[i] and doors[i].joins(one, other) }
}

// A route is a list of rooms, each with an open door to the next.
pub spec fn is_route(doors: [Door], open: [Bool], rooms: [Int]) -> Bool {
  rooms.size > 0 and every i in 1..rooms.size { are_joined(doors, open, rooms[i - 1], rooms[i]) }
}

pub spec fn leads(doors: [Door], open: [Bool], sources: [Bool], route: [Int], room: Int) -> Bool {
  is_route(doors, open, route) and sources.get(route[0]) == true and route[route.size - 1] == room
}

// Whether open doors connect the room to one that's flagged in `sources`.
pub spec fn is_connected(doors: [Door], open: [Bool], sources: [Bool], room: Int) -> Bool {
  any route: List<Int> { leads(doors, open, sources, route, room) }
}

// Every open door has the same flag on both of its sides.
pub spec fn is_even(doors: [Door], open: [Bool], flags: [Bool]) -> Bool {
  every i in 0..doors.size {
    if open[i] { flags[doors[i].first_room] == flags[doors[i].second_room] }
  }
}

// For each room, gives a shortest route to it from any of the sources, or none if there's no route.
pub fn routes(doors: [Door], open: [Bool], sources: [Bool]) -> List<List<Int>?> {
  proved require fits(doors, open, sources.size)
  claim result.size == sources.size
  claim every room in 0..sources.size {
    if result[room] is some(route) { leads(doors, open, sources, route, room) }
  }

  claim every room in 0..sources.size {
    if sources[room] { result[room] is not none }
  }

  claim every i in 0..doors.size {
    if open[i] {
      (result[doors[i].first_room] is none) == (result[doors[i].second_room] is none)
    }
  }

  var found = List<List<Int>?>.filled_by(sources.size, room => if sources[room] {
    some([room])
  } else {
    none
  })

  var is_growing = true
  while is_growing {
    is_growing = false
    for i, door in doors {
      if not open[i] { continue }
      if extend(edit found, door.first_room, door.second_room) { is_growing = true }
      if extend(edit found, door.second_room, door.first_room) { is_growing = true }
    }
  }

  found
}

// Carries a route on into the next room, if that room has none or only a longer one.
fn extend(edit found: List<List<Int>?>, from: Size, to: Size) -> Bool {
  route = found[from] else return false
  if found[to] is some(known) and known.size <= route.size + 1 { return false }
  found[to] = route + [to]
  true
}

// Flags exactly the rooms that open doors connect to a source.
pub fn reached(doors: [Door], open: [Bool], sources: [Bool]) -> List<Bool> {
  proved require fits(doors, open, sources.size)
  claim result.size == sources.size
  claim every room in 0..sources.size { result[room] == is_connected(doors, open, sources, room) }
  claim is_even(doors, open, result)
  claim every room in 0..sources.size {
    if sources[room] { result[room] }
  }

  routes(doors, open, sources).map(route => route is not none)
}
