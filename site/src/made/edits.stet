// The changes that the editor can make to a puzzle.
import ../rules/doors { Interlock }
import ../shifts/places { Person, Place }
import ../shifts/plan { Room }
import ../shifts/shift { Hand }
import ./puzzle { Gap, Gate, Puzzle, Site, sides }

// Putting something replaces the same room, the door in the same gap or the same person, if the
// puzzle has one, and otherwise adds it.
pub type Edit =
  | put_room(Site)
  | remove_room(Place)
  | put_door(Gate)
  | remove_door(Gap)
  | put_person(Hand)
  | remove_person(Person)

// Returns none if the edit would break a limit.
pub fn apply(puzzle: Puzzle, change: Edit) -> Puzzle? {
  var sites = copy puzzle.sites, gates = copy puzzle.gates, crew = copy puzzle.crew
  match change {
    :put_room(site) => put(edit sites, site, it => it.room.place == site.room.place)
    :remove_room(place) => sites.retain(it => it.room.place != place)
    :put_door(gate) => put(edit gates, gate, it => it.gap == gate.gap)
    :remove_door(gap) => gates.retain(it => it.gap != gap)
    :put_person(hand) => put(edit crew, hand, it => it.person == hand.person)
    :remove_person(person) => crew.retain(it => it.person != person)
  }

  if change is :put_room(_) | :remove_room(_) {
    gates.retain(gate => sides(sites, gate.gap) is not none)
    crew.retain(hand => sites.any(site => site.room.place == hand.starts_in))
  }

  sites.sort_by(site => (site.room.top, site.room.left))
  gates.sort_by(gate => gate.gap)
  Puzzle.of(sites, gates, crew)
}

fn put<T>(edit items: List<T>, take item: T, is_replaced: fn(T) -> Bool) {
  if items.find_where(is_replaced) is some(at) { items[at] = item } else { items.push(item) }
}

// A room of one cell, as clean and as full of air as its kind can be.
pub fn new_site(place: Place, column: Int, row: Int) -> Site {
  Site {
    room: Room { place, left: column, top: row, right: column, bottom: row },
    is_dusty: place.role == :outdoors,
    is_empty: place.role.leaks(),
  }
}

pub type Wall = left | top | bottom | right

// Moves a wall outward by this many cells, or inward if that's negative.
pub fn move_wall(site: Site, wall: Wall, cells: Int) -> Edit {
  var room = copy site.room
  match wall {
    :left => room.left -= cells
    :top => room.top -= cells
    :bottom => room.bottom += cells
    :right => room.right += cells
  }

  :put_room(Site { ..site, room })
}

pub fn rewire(take gate: Gate, lock: Interlock, is_on: Bool) -> Edit {
  gate.is_on[Int(lock)] = is_on
  :put_door(gate)
}
