// Plays random bases beside a slow, plain model of the rules, which shares no code with them.
import random
import ./base { Base, Role }
import ./crew { Member }
import ./doors { Door, Interlock }
import ./station { State, Station }

const random_door_count = 11
const far = 99

// The fewest open doors between each pair of rooms, by Floyd and Warshall's method.
fn distances(base: Base, open: [Bool]) -> List<List<Int>> {
  room_count = base.rooms.size
  var steps =
    List.filled_by(room_count, a => List.filled_by(room_count, b => if a == b { 0 } else { far }))
  for i, door in base.doors {
    if not open[i] { continue }
    steps[door.first_room][door.second_room] = 1
    steps[door.second_room][door.first_room] = 1
  }

  for via in 0..room_count {
    for a in 0..room_count {
      for b in 0..room_count {
        steps[a][b] = min(steps[a][b], steps[a][via] + steps[via][b])
      }
    }
  }

  steps
}

// The doors, the air and the dust after a change, before anyone has walked.
fn model_settle(base: Base, before: State, chosen: Size) -> State {
  var after = copy before
  if not before.open[chosen] {
    for lock in base.doors[chosen].interlocks {
      for i, door in base.doors {
        if door.interlocks.has(lock) { after.open[i] = false }
      }
    }
  }

  after.open[chosen] = not before.open[chosen]
  steps = distances(base, after.open)
  rooms = List.filled_by(base.rooms.size, room => room)
  for room in rooms {
    zone = rooms.filter(other => steps[room][other] < far)
    after.is_dusty[room] = zone.any(other => before.is_dusty[other])
    after.has_air[room] = zone.all(other => before.has_air[other])
    if zone.any(other => base.rooms[other] == :air_plant) { after.has_air[room] = true }
    if zone.any(other => base.rooms[other] is :breached | :outdoors) { after.has_air[room] = false }
  }

  after
}

// Those without suits who would lose their air.
pub fn model_exposed(base: Base, before: State, chosen: Size) -> List<Size> {
  has_air = model_settle(base, before, chosen).has_air
  List<Size>
    .filled_by(before.crew.size, i => i)
    .filter(i => not before.crew[i].has_suit and not has_air[before.crew[i].room])
}

// The state after a change and each person's walk, or none if it's refused.
pub fn model_switch(base: Base, before: State, chosen: Size) -> (State, List<List<Int>>)? {
  var after = model_settle(base, before, chosen)
  steps = distances(base, after.open)
  rooms = List.filled_by(base.rooms.size, room => room)
  on_plan = distances(base, List.filled(base.doors.size, true))
  var walks = List<List<Int>>()
  for edit member in after.crew {
    if not member.has_suit and not after.has_air[member.room] { return none }
    (from, post) = (member.room, member.post)
    zone = rooms.filter(other => steps[from][other] < far)
    goal =
      zone.min_by(other => (on_plan[post][other], steps[from][other], other)) else panic("no zone")
    var walk = List<Int>()
    loop {
      here = member.room
      walk.push(here)
      if base.rooms[here] == :suit_room { member.has_suit = true }
      if here == goal { break }
      member.room = rooms.first_where(
        next => steps[here][next] == 1 and steps[next][goal] < steps[here][goal]
      ) else panic("no way on")
    }

    walks.push(walk)
  }

  (after, walks)
}

pub type Verdict = going | won | lost

pub fn model_verdict(base: Base, state: State) -> Verdict {
  var is_done = state.crew.all(member => member.room == member.post)
  for room, role in base.rooms {
    if role != :greenhouse { continue }
    if state.is_dusty[room] or not state.has_air[room] { return :lost }
    for i, door in base.doors {
      if state.open[i] and [door.first_room, door.second_room].has(room) { is_done = false }
    }
  }

  if is_done { :won } else { :going }
}

// For each position that play can get to before it's over, the fewest changes that win from there,
// or none if nothing does. The solver searches forward and stops early. This lists every position,
// and then works back from the wins.
pub fn model_changes_left(base: Base, start: State) -> Map<State, Int?> {
  var states = Set.of([start]), onward = List<List<Int>>(), left = List<Int?>()
  while onward.size < states.size {
    state = copy states.key_at(onward.size)
    var nexts = List<Int>(), can_win = false
    for door in 0..base.doors.size {
      (next, _) = model_switch(base, state, door) else continue
      match model_verdict(base, next) {
        :won => can_win = true
        :lost => continue
        :going => {
          states.add(next)
          nexts.push(states.position(next) else panic("it was just added"))
        }
      }
    }

    onward.push(nexts)
    left.push(if can_win { some(1) } else { none })
  }

  var changes = 1
  while left.has(changes) {
    for i, nexts in onward {
      if left[i] is none and nexts.any(next => left[next] == changes) { left[i] = changes + 1 }
    }

    changes += 1
  }

  Map.of(List.filled_by(left.size, i => i), i => (copy states.key_at(i), left[i]))
}

// The rooms are shuffled, since ties go by their order.
fn random_station(seed: u64) -> Station {
  var rng = random.new(seed)
  var rooms: List<(Role, Bool)> = [
    (:ordinary, true), (:ordinary, true), (:ordinary, false), (:air_plant, true),
    (:greenhouse, true), (:suit_room, true), (:breached, false), (:outdoors, false),
  ]
  rng.shuffle(edit rooms)
  var doors = List<Door>(), crew = List<Member>()
  for _ in 0..random_door_count {
    first_room = rng.below(rooms.size)
    second_room = (first_room + 1 + rng.below(rooms.size - 1)) % rooms.size
    var interlocks = List<Interlock>()
    for _ in 0..rng.below(3) { interlocks.push(Interlock.all[rng.below(3)]) }
    doors.push(Door { first_room, second_room, interlocks })
  }

  has_air = rooms.map(room => room.1)
  for _ in 0..3 {
    room = rng.below(rooms.size)
    crew.push(Member {
      room,
      post: rng.below(rooms.size),
      has_suit: not has_air[room] or rng.below(3) == 0,
    })
  }

  state = State {
    open: List.filled(doors.size, false),
    has_air,
    is_dusty: List.filled_by(rooms.size, _ => rng.below(5) == 0),
    crew,
  }

  Station.start(Base { rooms: rooms.map(room => room.0), doors }, state) else panic("a bad start")
}

test "a random base behaves as the model does" (seed: u64) {
  var station = random_station(seed), rng = random.new(seed +% 1)
  for _ in 0..30 {
    door = rng.below(random_door_count)
    expected = model_switch(station.base, station.state, door)
    match station.switch(door) {
      :refused(exposure) => {
        expect expected is none
        expect exposure.members == model_exposed(station.base, station.state, door)
      }
      :made(change) => {
        expect expected == (change.station.state, change.walks)
        station = change.station
        expect model_verdict(station.base, station.state) == match station.status() {
          :under_way => :going
          :complete => :won
          :spoiled(_, _) => :lost
        }
      }
    }
  }
}
