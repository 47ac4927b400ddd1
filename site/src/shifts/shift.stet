// A shift is one puzzle: a floor plan, its wiring, and where everyone wakes up.
import ../rules/base { Base }
import ../rules/crew { Member }
import ../rules/doors { Door, Interlock }
import ../rules/station { State, Station }
import ./places { Person, Place }
import ./plan { Plan }

pub data Hand { person: Person, starts_in: Place, has_suit: Bool = false }

// Doors are named by their letters in the plan, so "ac" is two of them. Each interlock takes the
// next color. `par` is the fewest door changes that complete the shift.
pub data Shift {
  title: Text,
  brief: Text,
  plan: Plan,
  interlocks: List<Text>,
  open: Text = "",
  dusty: List<Place> = [],
  airless: List<Place> = [],
  crew: List<Hand>,
  par: Int,
}

// The station's rooms, doors and crew are in the same order as the shift's.
pub fn Shift.start(self) -> Station {
  claim every room, role in result.base.rooms {
    if role == :outdoors { result.state.is_dusty[room] }
  }

  places = @plan.rooms.map(room => room.place)
  state = State {
    open: @plan.doorways.map(doorway => @open.contains(doorway.letter)),
    has_air: places.map(place => not place.role.leaks() and not @airless.has(place)),
    is_dusty: places.map(place => place.role == :outdoors or @dusty.has(place)),
    crew: @crew.map(hand => Member {
      room: @plan.find(hand.starts_in),
      post: @plan.find(hand.person.post),
      has_suit: hand.has_suit,
    }),
  }

  Station.start(@base(), state) else panic("a shift starts by breaking a rule")
}

pub fn Shift.base(self) -> Base {
  doors = @plan.doorways.map(doorway => Door {
    first_room: doorway.first_room,
    second_room: doorway.second_room,
    interlocks: @interlocks_of(doorway.letter),
  })

  Base { rooms: @plan.rooms.map(room => room.place.role), doors }
}

fn Shift.interlocks_of(self, letter: Str) -> List<Interlock> {
  Interlock.all[..@interlocks.size].filter(lock => @interlocks[Int(lock)].contains(letter))
}

pub fn Shift.room_name(self, room: Int) -> Text { @plan.rooms[room].place.title }

pub fn Shift.door_name(self, door: Int) -> Text { @plan.doorways[door].name() }
