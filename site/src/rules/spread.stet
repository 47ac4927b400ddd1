// What spreads through open doors. Air, vacuum, dust and people all travel by this one search.
import ./doors { Door }

part proofs/spread

pub spec fn fits(doors: [Door], open: [Bool], room_count: Int) -> Bool {
  open.size == doors.size and every door in doors {
    door.first_room < room_count and door.second_room < room_count
  }
}

pub spec fn are_joined(doors: [Door], open: [Bool], one: Int, other: Int) -> Bool {
  any i in 0..doors.size { open[i] and doors[i].joins(one, other) }
}

// A route is a list of rooms, each with an open door to the next.
pub spec fn is_route(doors: [Door], open: [Bool], rooms: [Int]) -> Bool {
  rooms.size > 0 and every i in 1..rooms.size { are_joined(doors, open, rooms[i - 1], rooms[i]) }
}

pub spec fn leads(doors: [Door], open: [Bool], sources: [Bool], route: [Int], room: Int) -> Bool {
  is_route(doors, open, route) and sources.get(route[0]) == true and route[route.size - 1] == room
}

// Whether open doors connect the room to one that's flagged in `sources`.
pub spec fn is_connected(doors: [Door], open: [Bool], sources: [Bool], room: Int) -> Bool {
  any route: List<Int> { leads(doors, open, sources, route, room) }
}

// Every open door has the same flag on both of its sides.
pub spec fn is_even(doors: [Door], open: [Bool], flags: [Bool]) -> Bool {
  every i in 0..doors.size {
    if open[i] { flags[doors[i].first_room] == flags[doors[i].second_room] }
  }
}

// A shorter route is better. Of two that are as long, it's the one with the earlier room at the
// first place where they differ.
pub spec fn is_as_good(route: [Int], other: [Int]) -> Bool {
  route.size < other.size or (route.size == other.size and route <= other)
}

// The route leads from a source to the room, and no other that does is better.
pub spec fn is_best(doors: [Door], open: [Bool], sources: [Bool], route: [Int], room: Int) -> Bool {
  leads(doors, open, sources, route, room) and every other: List<Int> {
    if leads(doors, open, sources, other, room) { is_as_good(route, other) }
  }
}

// For each room, gives the best route to it from any of the sources, or none if there's no route.
pub fn routes(doors: [Door], open: [Bool], sources: [Bool]) -> List<List<Int>?> {
  proved require fits(doors, open, sources.size)
  claim terminates
  claim result.size == sources.size
  claim every room in 0..sources.size {
    if result[room] is some(route) { is_best(doors, open, sources, route, room) }
  }

  claim every room in 0..sources.size {
    (result[room] is not none) == is_connected(doors, open, sources, room)
  }

  claim every room in 0..sources.size {
    if sources[room] { result[room] is not none }
  }

  claim every i in 0..doors.size {
    if open[i] {
      (result[doors[i].first_room] is none) == (result[doors[i].second_room] is none)
    }
  }

  var found = List<List<Int>?>.filled_by(sources.size, room => if sources[room] {
    some([room])
  } else {
    none
  })

  var is_growing = true
  while is_growing {
    decreases (unreached(found), total_rank(found, sources.size), if is_growing { 1 } else { 0 })
    invariant found.size == sources.size
    invariant every room in 0..sources.size {
      if found[room] is some(route) { leads(doors, open, sources, route, room) }
    }

    invariant has_sources(found, sources)
    invariant is_growing or is_settled(found, doors, open, doors.size)
    invariant are_within(found, sources.size)

    spec before = found
    is_growing = false
    for i, door in doors {
      invariant if is_growing { is_progress(before, found, sources.size) } else { found == before }
      invariant are_within(found, sources.size)
      invariant found.size == sources.size
      invariant every room in 0..sources.size {
        if found[room] is some(route) { leads(doors, open, sources, route, room) }
      }

      invariant has_sources(found, sources)
      invariant is_growing or is_settled(found, doors, open, i)

      if not open[i] { continue }
      if extend(edit found, door.first_room, door.second_room) { is_growing = true }
      if extend(edit found, door.second_room, door.first_room) { is_growing = true }
    }
  }

  prove every room in 0..sources.size {
    every other: List<Int> {
      if leads(doors, open, sources, other, room) {
        found[room] is some(route) and is_as_good(route, other)
      }
    }
  } by {
    no_route_is_better(doors, open, sources, found, other, room)
  }

  found
}

// Carries a route on into the next room, if that room has none or only a worse one.
fn extend(edit found: List<List<Int>?>, from: Size, to: Size) -> Bool {
  proved require from < found.size and to < found.size and are_within(found, found.size)
  claim found.size == old found.size and are_within(found, found.size)
  claim if result { is_progress(old found, found, found.size) } else { found == old found }

  route = found[from] else return false
  if found[to] is some(known) {
    if known.size <= route.size { return false }
    if known.size == route.size + 1 and not starts_later(known, route) { return false }
  }

  prove if found[to] is some(known) {
    rank(route + [to], found.size) < rank(known, found.size)
  } by {
    if found[to] is some(known) { better_ranks_lower(route + [to], known, found.size) }
  }

  found[to] = route + [to]
  true
}

// The hints run this for nearly every open door of every position, so it compares in place.
fn starts_later(known: [Int], route: [Int]) -> Bool {
  proved require known.size >= route.size
  claim result == (known[..route.size] > route)

  for i, room in route {
    if known[i] != room { return known[i] > room }
  }

  false
}

// Flags exactly the rooms that open doors connect to a source.
pub fn reached(doors: [Door], open: [Bool], sources: [Bool]) -> List<Bool> {
  proved require fits(doors, open, sources.size)
  claim result.size == sources.size
  claim every room in 0..sources.size { result[room] == is_connected(doors, open, sources, room) }
  claim is_even(doors, open, result)
  claim every room in 0..sources.size {
    if sources[room] { result[room] }
  }

  routes(doors, open, sources).map(route => route is not none)
}
