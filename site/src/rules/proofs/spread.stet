// Why the search finds the best routes, and why it ends.
part of spread

// Each source has the route that starts and ends there.
spec fn has_sources(found: [List<Int>?], sources: [Bool]) -> Bool {
  every room in 0..sources.size {
    if sources[room] { found[room] is some(route) and route == [room] }
  }
}

spec fn cannot_extend(found: [List<Int>?], from: Int, to: Int) -> Bool {
  if found[from] is some(route) { found[to] is some(known) and is_as_good(known, route + [to]) }
}

// None of the first `count` doors offers a better route to the room on either side of it.
spec fn is_settled(found: [List<Int>?], doors: [Door], open: [Bool], count: Int) -> Bool {
  every i in 0..count {
    if open[i] {
      cannot_extend(found, doors[i].first_room, doors[i].second_room)
        and cannot_extend(found, doors[i].second_room, doors[i].first_room)
    }
  }
}

// Once no door offers a better route, there is none at all, by induction on its rooms.
proof fn no_route_is_better(
  doors: [Door],
  open: [Bool],
  sources: [Bool],
  found: [List<Int>?],
  other: [Int],
  room: Int,
) {
  require fits(doors, open, sources.size) and found.size == sources.size
  require has_sources(found, sources) and is_settled(found, doors, open, doors.size)
  require leads(doors, open, sources, other, room)
  claim 0 <= room < found.size and found[room] is some(route) and is_as_good(route, other)

  if other.size > 1 {
    no_route_is_better(doors, open, sources, found, other[..other.size - 1], other[other.size - 2])
    prove cannot_extend(found, other[other.size - 2], room)
  }
}

spec fn is_within(route: [Int], count: Int) -> Bool {
  every room in route { 0 <= room < count }
}

spec fn are_within(found: [List<Int>?], count: Int) -> Bool {
  every entry in found {
    if entry is some(route) { route.size > 0 and is_within(route, count) }
  }
}

// A route read as a number, with a digit for each room. A better route has a lower one.
spec fn rank(route: [Int], count: Int) -> Int {
  claim result >= 0

  last = route.last() else return 0
  rank(route[..route.size - 1], count) * max(count, 0) + max(last, 0) + 1
}

spec fn unreached(found: [List<Int>?]) -> Int { found.count(entry => entry is none) }

spec fn total_rank(found: [List<Int>?], count: Int) -> Int {
  found.sum(entry => if entry is some(route) { rank(route, count) } else { 0 })
}

// The search ends, since each of its changes reaches a new room or lowers a rank.
spec fn is_progress(before: [List<Int>?], after: [List<Int>?], count: Int) -> Bool {
  unreached(after) < unreached(before)
    or (unreached(after) == unreached(before)
      and total_rank(after, count) < total_rank(before, count))
}

proof fn better_ranks_lower(route: [Int], other: [Int], count: Int) {
  require is_within(route, count) and is_within(other, count)
  require not is_as_good(other, route)
  claim rank(route, count) < rank(other, count)

  if route.size > 0 {
    (start, other_start) = (route[..route.size - 1], other[..other.size - 1])
    if start != other_start { better_ranks_lower(start, other_start, count) }
  }
}
