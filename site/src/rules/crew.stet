// How the crew walk. Nobody opens a door for themselves.
import ./base { Base }
import ./spread

pub data Member { room: Size, post: Size, has_suit: Bool = false }

pub fn Member.is_at_post(self) -> Bool { @room == @post }

// Of the rooms that someone can get to, they go to the one that's the fewest doors from their post.
// If several are as near they take the shortest walk, and if those tie too they go to the earliest
// room. They get there by the best route. `gaps` has each room's distance from the post.
pub spec fn is_chosen_walk(base: Base, open: [Bool], gaps: [Int], from: Int, walk: [Int]) -> Bool {
  start = base.only(from)
  end = walk[walk.size - 1]
  spread.is_best(base.doors, open, start, walk, end) and every room in 0..base.rooms.size {
    every other: List<Int> {
      if spread.leads(base.doors, open, start, other, room) {
        (gaps[end], walk.size, end) <= (gaps[room], other.size, room)
      }
    }
  }
}

// The rooms that someone walks through, starting with the one that they're in.
pub fn Member.route(self, base: Base, open: [Bool]) -> List<Int> {
  proved require open.size == base.doors.size
  proved require @room < base.rooms.size and @post < base.rooms.size
  claim spread.is_route(base.doors, open, result) and result[0] == @room
  claim every room in result { 0 <= room < base.rooms.size }
  claim if spread.is_connected(base.doors, open, base.only(@room), @post) {
    result[result.size - 1] == @post
  }

  claim if @is_at_post() { result == [@room] }
  claim if doors_from(base, @post) returns gaps { is_chosen_walk(base, open, gaps, @room, result) }

  // Nobody takes a step unless their walk leaves them nearer to their post.
  claim if doors_from(base, @post) returns gaps {
    result == [@room] or gaps[result[result.size - 1]] < gaps[@room]
  }

  var best: List<Int> = [@room]
  if @is_at_post() { return best }
  gaps = doors_from(base, @post)
  choices = spread.routes(base.doors, open, base.only(@room))
  for room, choice in choices {
    invariant if @post < room and choices[@post] is not none { best[best.size - 1] == @post }
    invariant spread.is_best(base.doors, open, base.only(@room), best, best[best.size - 1])
    invariant best == [@room]
      or (best[best.size - 1] < room and gaps[best[best.size - 1]] < gaps[@room])
    invariant every earlier in 0..room {
      if choices[earlier] is some(other) {
        (gaps[best[best.size - 1]], best.size, best[best.size - 1])
          <= (gaps[earlier], other.size, earlier)
      }
    }

    route = choice else continue
    if (gaps[room], route.size) < (gaps[best[best.size - 1]], best.size) { best = route }
  }

  best
}

// How many doors lie between each room and the post on the floor plan, whether open or shut. A room
// that the plan doesn't join to the post counts as further off than any other.
pub fn doors_from(base: Base, post: Size) -> List<Int> {
  proved require post < base.rooms.size
  claim result.size == base.rooms.size
  claim every room in 0..result.size { result[room] >= 0 and (result[room] == 0) == (room == post) }
  claim every room, gap in result { is_gap(base, post, room, gap) }

  all_open = List.filled(base.doors.size, true)
  spread.routes(base.doors, all_open, base.only(post)).map(found => match found {
    some(route) => route.size - 1
    none => base.rooms.size
  })
}

spec fn is_gap(base: Base, post: Int, room: Int, gap: Int) -> Bool {
  all_open = List.filled(base.doors.size, true)
  start = base.only(post)
  if spread.is_connected(base.doors, all_open, start, room) {
    any route: List<Int> {
      spread.is_best(base.doors, all_open, start, route, room) and gap == route.size - 1
    }
  } else {
    gap == base.rooms.size
  }
}

// Someone who passes through a suit room puts on a suit, and keeps it.
pub fn Member.walked(self, base: Base, route: [Int]) -> Member {
  proved require route.size > 0 and every room in route { 0 <= room < base.rooms.size }

  Member {
    room: route[route.size - 1],
    post: @post,
    has_suit: @has_suit or route.any(room => base.rooms[room] == :suit_room),
  }
}
