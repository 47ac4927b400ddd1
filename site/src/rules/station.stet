// A moon base at one moment, and the one change that can be made to it. Only this file can make a
// Station, so no handler or view can break the claims on it.
import ./air
import ./base { Base }
import ./crew { Member, doors_from, is_chosen_walk }
import ./doors
import ./spread

// All that can change during a shift. There's a flag for each door in `open`, and for each room in
// the other two.
pub data State { open: List<Bool>, has_air: List<Bool>, is_dusty: List<Bool>, crew: List<Member> }

spec fn fits(base: Base, state: State) -> Bool {
  room_count = base.rooms.size
  state.open.size == base.doors.size
    and state.has_air.size == room_count
    and state.is_dusty.size == room_count
    and every member in state.crew { member.room < room_count and member.post < room_count }
}

pub type Station { pub readonly base: Frozen<Base>, pub readonly state: State }
  claim fits(@base, @state)
  // No interlock ever has two doors open.
  claim doors.obeys_interlocks(@base.doors, @state.open)
  // Nobody is ever in vacuum without a suit, and a room that's open to space is always in vacuum.
  claim every member in @state.crew { member.has_suit or @state.has_air[member.room] }
  claim every room in 0..@base.rooms.size {
    if @base.rooms[room].leaks() { not @state.has_air[room] }
  }
  // No open door has air on one side only, or dust on one side only.
  claim spread.is_even(@base.doors, @state.open, @state.has_air)
  claim spread.is_even(@base.doors, @state.open, @state.is_dusty)

// A start is legal if it keeps the rules, and no air or dust is about to move.
spec fn is_legal_start(base: Base, state: State) -> Bool {
  fits(base, state)
    and doors.obeys_interlocks(base.doors, state.open)
    and spread.is_even(base.doors, state.open, state.has_air)
    and spread.is_even(base.doors, state.open, state.is_dusty)
    and (every member in state.crew { member.has_suit or state.has_air[member.room] })
    and every room, role in base.rooms {
      match role {
        :breached | :outdoors => not state.has_air[room]
        :air_plant =>
          state.has_air[room] or spread.is_connected(base.doors, state.open, base.leaks(), room)
        else => true
      }
    }
}

// Returns none for a start that breaks a rule.
pub fn Station.start(take base: Base, take state: State) -> Station? {
  claim (result is not none) == is_legal_start(old base, old state)
  claim if result is some(station) { station.base == old base and station.state == old state }

  room_count = base.rooms.size
  if state.open.size != base.doors.size { return none }
  if state.has_air.size != room_count or state.is_dusty.size != room_count { return none }
  if state.crew.any(member => member.room >= room_count or member.post >= room_count) {
    return none
  }

  if doors.has_clash(base.doors, state.open) { return none }
  if state.has_air != air.settled(base, state.open, state.has_air) { return none }
  if state.is_dusty != spread.reached(base.doors, state.open, state.is_dusty) { return none }
  if state.crew.any(member => not member.has_suit and not state.has_air[member.room]) {
    return none
  }

  Station { base: Frozen.of(base), state }
}

// A change that was made. `walks` has the rooms that each member of the crew went through.
pub data Change { station: Station, walks: List<List<Int>> }

// A change that was refused, since vacuum would have reached these members of the crew. It would
// have followed `route` to the first of them.
pub data Exposure { members: List<Size>, route: List<Int> } where members.size > 0

pub type Outcome = made(Change) | refused(Exposure)

// Opens a shut door or shuts an open one, lets the air and the dust settle, and walks the crew.
pub fn Station.switch(self, door: Size) -> Outcome {
  require door < @base.doors.size
  claim terminates
  claim never panics
  spec next_open = doors.switched(@base.doors, @state.open, door)

  // It's refused exactly when someone without a suit would lose their air.
  claim (result is :refused(_)) == any member in @state.crew { is_exposed(self, next_open, member) }

  // A refusal names every such person and nobody else, once each and in the crew's order.
  claim if result is :refused(exposure) {
    named = exposure.members
    (every i in named { i < @state.crew.size })
      and (every i, member in @state.crew { named.has(i) == is_exposed(self, next_open, member) })
      and every at in 1..named.size { named[at - 1] < named[at] }
  }

  // It has a route of open doors from a room in vacuum to the first of them.
  claim if result is :refused(exposure) {
    victim = @state.crew[exposure.members[0]]
    is_exposed(self, next_open, victim)
      and spread.leads(
        @base.doors,
        next_open,
        air.airless(@state.has_air),
        exposure.route,
        victim.room,
      )
  }

  // That route starts at the real cause. So it never blames a room that's merely empty when an air
  // plant would have filled that room.
  claim if result is :refused(exposure) {
    room = @state.crew[exposure.members[0]].room
    air.is_vacuum_route(@base, next_open, @state.has_air, exposure.route, room)
  }

  claim if result is :refused(exposure) {
    source = exposure.route[0]
    @base.rooms[source] is :breached | :outdoors
      or not spread.is_connected(@base.doors, next_open, @base.air_plants(), source)
  }

  // Dust reaches exactly the rooms that open doors connect to a dusty one.
  claim if result is :made(change) {
    every room, is_dusty in change.station.state.is_dusty {
      is_dusty == spread.is_connected(@base.doors, next_open, @state.is_dusty, room)
    }
  }

  // Whatever the rules, shutting a door never puts anyone in danger, nobody is called away from
  // their post, and no room is ever cleaned.
  claim if @state.open[door] { result is :made(_) }
  claim if result is :made(change) {
    after = change.station.state
    every i, member in @state.crew {
      member.room != member.post or after.crew[i].room == member.post
    } and every room, was_dusty in @state.is_dusty { not was_dusty or after.is_dusty[room] }
  }

  // Nor does anyone end up further from their post than they were.
  claim if result is :made(change) {
    every i, member in @state.crew {
      if doors_from(@base, member.post) returns gaps {
        gaps[change.station.state.crew[i].room] <= gaps[member.room]
      }
    }
  }

  // Someone who can't get all the way waits as near as they can.
  claim if result is :made(change) {
    every i, member in @state.crew {
      if doors_from(@base, member.post) returns gaps {
        is_chosen_walk(@base, next_open, gaps, member.room, change.walks[i])
      }
    }
  }

  // The doors, the air and the crew each follow their own rule.
  claim if result is :made(change) {
    after = change.station
    after.base == @base
      and after.state.open == next_open
      and every room, has_air in after.state.has_air {
        has_air == air.keeps_air(@base, next_open, @state.has_air, room)
      }
      and change.walks.size == @state.crew.size == after.state.crew.size
      and every i, member in @state.crew {
        is_safe_walk(after, member, change.walks[i], after.state.crew[i])
      }
  }

  open = doors.switched(@base.doors, @state.open, door)
  has_air = air.settled(@base, open, @state.has_air)
  members = unprotected(@state.crew, has_air)
  if members.first() is some(first) {
    route = air.vacuum_route(@base, open, @state.has_air, @state.crew[first].room)
    return :refused(Exposure { members, route })
  }

  // Connected rooms all share their air, so any route that's open to someone is now safe for them.
  walks = @state.crew.map(member => member.route(@base, open))
  crew = List.filled_by(walks.size, i => @state.crew[i].walked(@base, walks[i]))
  is_dusty = spread.reached(@base.doors, open, @state.is_dusty)
  station = Station { base: @base, state: State { open, has_air, is_dusty, crew } }
  :made(Change { station, walks })
}

// The members of the crew who have neither a suit nor air.
fn unprotected(crew: [Member], has_air: [Bool]) -> List<Size> {
  var found = List<Size>()
  for i, member in crew {
    if not member.has_suit and not has_air[member.room] { found.push(i) }
  }

  found
}

spec fn is_exposed(station: Station, open: [Bool], member: Member) -> Bool {
  not member.has_suit and not air.keeps_air(station.base, open, station.state.has_air, member.room)
}

// Someone only moves through open doors, and never through vacuum unless they set out in a suit. If
// open doors lead to their post, they get there. A suit only ever comes from a suit room.
spec fn is_safe_walk(station: Station, before: Member, walk: [Int], after: Member) -> Bool {
  base = station.base
  open = station.state.open
  spread.is_route(base.doors, open, walk)
    and walk[0] == before.room
    and walk[walk.size - 1] == after.room
    and after.post == before.post
    and (before.has_suit or every room in walk { station.state.has_air[room] })
    and after.has_suit == (before.has_suit or any room in walk { base.rooms[room] == :suit_room })
    and (after.room == after.post
      or not spread.is_connected(base.doors, open, base.only(before.room), before.post))
}

// The crop is lost as soon as dust or vacuum gets into a greenhouse.
pub type Blight = dust | vacuum

pub type Status = under_way | complete | spoiled(room: Size, by: Blight)

pub fn Station.status(self) -> Status {
  claim (result is :spoiled(_, _)) == any room, role in @base.rooms {
    role == :greenhouse and (@state.is_dusty[room] or not @state.has_air[room])
  }

  // A loss names a greenhouse, and what got into it. If both did, it names the vacuum.
  claim if result is :spoiled(room, blight) {
    room < @base.rooms.size and @base.rooms[room] == :greenhouse and match blight {
      :vacuum => not @state.has_air[room]
      :dust => @state.is_dusty[room] and @state.has_air[room]
    }
  }

  claim (result == :complete)
    == (result is not :spoiled(_, _)
      and @is_sealed()
      and @state.crew.all(member => member.room == member.post))

  for room, role in @base.rooms {
    if role != :greenhouse { continue }
    if not @state.has_air[room] { return :spoiled(room, :vacuum) }
    if @state.is_dusty[room] { return :spoiled(room, :dust) }
  }

  if @is_sealed() and @state.crew.all(member => member.is_at_post()) {
    :complete
  } else {
    :under_way
  }
}

// Whether every door of every greenhouse is shut.
pub fn Station.is_sealed(self) -> Bool {
  claim result == every i, door in @base.doors {
    not @state.open[i]
      or (@base.rooms[door.first_room] != :greenhouse
        and @base.rooms[door.second_room] != :greenhouse)
  }

  for i, door in @base.doors {
    sides = [@base.rooms[door.first_room], @base.rooms[door.second_room]]
    if @state.open[i] and sides.has(:greenhouse) { return false }
  }

  true
}

// For each room, a shortest route to it through the open doors from any of the flagged rooms.
pub fn Station.routes_from(self, sources: [Bool]) -> List<List<Int>?> {
  require sources.size == @base.rooms.size

  spread.routes(@base.doors, @state.open, sources)
}
