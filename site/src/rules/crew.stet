// How the crew walk. Nobody opens a door for themselves.
import ./base { Base }
import ./spread

pub data Member { room: Size, post: Size, has_suit: Bool = false }

pub fn Member.is_at_post(self) -> Bool { @room == @post }

// The rooms that someone walks through, starting with the one that they're in. Of the rooms that
// they can get to, they go to the one that's the fewest doors from their post. If several are as
// good they take the shortest walk, so they stay put unless they can get nearer.
pub fn Member.route(self, base: Base, open: [Bool]) -> List<Int> {
  proved require open.size == base.doors.size
  proved require @room < base.rooms.size and @post < base.rooms.size
  claim spread.is_route(base.doors, open, result) and result[0] == @room
  claim every room in result { 0 <= room < base.rooms.size }
  claim if spread.is_connected(base.doors, open, base.only(@room), @post) {
    result[result.size - 1] == @post
  }

  claim if @is_at_post() { result == [@room] }

  var best: List<Int> = [@room]
  if @is_at_post() { return best }
  gaps = doors_from(base, @post)
  choices = spread.routes(base.doors, open, base.only(@room))
  for room, choice in choices {
    invariant if @post < room and choices[@post] is not none { best[best.size - 1] == @post }

    route = choice else continue
    if (gaps[room], route.size) < (gaps[best[best.size - 1]], best.size) { best = route }
  }

  best
}

// How many doors lie between each room and the post on the floor plan, whether open or shut. A room
// that the plan doesn't join to the post counts as further off than any other.
fn doors_from(base: Base, post: Size) -> List<Int> {
  proved require post < base.rooms.size
  claim result.size == base.rooms.size
  claim every room in 0..result.size { result[room] >= 0 and (result[room] == 0) == (room == post) }

  all_open = List.filled(base.doors.size, true)
  spread.routes(base.doors, all_open, base.only(post)).map(found => match found {
    some(route) => route.size - 1
    none => base.rooms.size
  })
}

// Someone who passes through a suit room puts on a suit, and keeps it.
pub fn Member.walked(self, base: Base, route: [Int]) -> Member {
  proved require route.size > 0 and every room in route { 0 <= room < base.rooms.size }

  Member {
    room: route[route.size - 1],
    post: @post,
    has_suit: @has_suit or route.any(room => base.rooms[room] == :suit_room),
  }
}
