// What a player makes. A Puzzle always keeps to the editor's limits, though it may not be fit to
// play. There's only one way to write each, so two that are equal are the same shift.
import ../rules/doors { Interlock }
import ../rules/station { Station }
import ../shifts/places { Place }
import ../shifts/plan { Doorway, Plan, Room }
import ../shifts/shift { Hand, Shift }

pub const columns = 4
pub const rows = 3
pub const most_doors = 9
pub const most_crew = 5

// A room, and how it starts.
pub data Site { room: Room, is_dusty: Bool, is_empty: Bool }

// Where a door can go, which is to the right of a cell or below it. Gaps sort in reading order.
pub data Gap { row: Int, leads_down: Bool, column: Int }
  where 0 <= row < rows and 0 <= column < columns

pub Gap is Ordered

// A door, and how it starts. `is_on` has a flag for each interlock.
pub data Gate { gap: Gap, is_open: Bool = false, is_on: [Bool; 3] = [false; 3] }

pub type Puzzle {
  pub readonly sites: List<Site>,
  pub readonly gates: List<Gate>,
  pub readonly crew: List<Hand>,
}
  claim sites_fit(@sites) and gates_fit(@sites, @gates) and crew_fits(@sites, @crew)

// The title is apart from the puzzle, since stars and a kept game don't depend on it.
pub data Design { title: Text, puzzle: Puzzle }

pub fn Puzzle.new() -> Puzzle { Puzzle { sites: [], gates: [], crew: [] } }

pub fn Puzzle.of(sites: [Site], gates: [Gate], crew: [Hand]) -> Puzzle? {
  claim if result is not none { gates.size <= 9 and crew.size <= 5 }

  // No room is off the grid, appears twice or shares a cell.
  claim if result is not none {
    every i, site in sites {
      0 <= site.room.left
        and site.room.right < 4
        and 0 <= site.room.top
        and site.room.bottom < 3
        and every j in 0..i {
          sites[j].room.place != site.room.place and every column in 0..4 {
            every row in 0..3 {
              not (sites[j].room.covers(column, row) and site.room.covers(column, row))
            }
          }
        }
    }
  }

  if not (sites_fit(sites) and gates_fit(sites, gates) and crew_fits(sites, crew)) { return none }
  Puzzle { sites, gates, crew }
}

pub fn Site.fits(self) -> Bool {
  role = @room.place.role
  0 <= @room.left <= @room.right < columns
    and 0 <= @room.top <= @room.bottom < rows
    and (@is_empty or not role.leaks())
    and (@is_dusty or role != :outdoors)
}

// The order matters, since it breaks the ties in a walk.
fn may_follow(room: Room, earlier: Room) -> Bool {
  (earlier.top, earlier.left) < (room.top, room.left)
    and room.place != earlier.place
    and (earlier.bottom < room.top or earlier.right < room.left or room.right < earlier.left)
}

fn sites_fit(sites: [Site]) -> Bool {
  sites.all(site => site.fits())
    and all_pairs(sites, (earlier, later) => may_follow(later.room, earlier.room))
}

fn gates_fit(sites: [Site], gates: [Gate]) -> Bool {
  gates.size <= most_doors
    and gates.all(gate => sides(sites, gate.gap) is not none)
    and all_pairs(gates, (a, b) => a.gap < b.gap and sides(sites, a.gap) != sides(sites, b.gap))
}

fn crew_fits(sites: [Site], crew: [Hand]) -> Bool {
  crew.size <= most_crew
    and crew.all(hand => sites.any(site => site.room.place == hand.starts_in))
    and all_pairs(crew, (a, b) => a.person != b.person)
}

fn all_pairs<T>(items: [T], holds: pure fn(T, T) -> Bool) -> Bool {
  for i, later in items {
    if not items[..i].all(earlier => holds(earlier, later)) { return false }
  }

  true
}

fn find_site(sites: [Site], column: Int, row: Int) -> Size? {
  sites.find_where(site => site.room.covers(column, row))
}

// The two rooms that a door in this gap would join, unless it would lead nowhere.
pub fn sides(sites: [Site], gap: Gap) -> (Size, Size)? {
  (across, down) = if gap.leads_down { (0, 1) } else { (1, 0) }
  first = try find_site(sites, gap.column, gap.row)
  second = try find_site(sites, gap.column + across, gap.row + down)
  if first == second { none } else { (first, second) }
}

pub fn Puzzle.find(self, place: Place) -> Size? {
  @sites.find_where(site => site.room.place == place)
}

fn letter(door: Size) -> Text { "{Char(u8('a' + door))}" }

pub fn Puzzle.plan(self) -> Plan {
  doorways = List.filled_by(@gates.size, door => {
    Gap { row, leads_down, column } = @gates[door].gap
    (first_room, second_room) = sides(@sites, @gates[door].gap) else panic("a door leads nowhere")
    Doorway { letter: letter(door), column, row, leads_down, first_room, second_room }
  })

  Plan { rooms: @sites.map(site => site.room), doorways }
}

pub fn Puzzle.doors_where(self, is_wanted: fn(Gate) -> Bool) -> List<Size> {
  List<Size>.filled_by(@gates.size, door => door).filter(door => is_wanted(@gates[door]))
}

fn letters(doors: [Size]) -> Text { doors.map(door => letter(door)).join("") }

// The puzzle as the campaign would have written it, but with no words and no par yet.
pub fn Puzzle.bare_shift(self) -> Shift {
  Shift {
    title: "",
    brief: "",
    plan: @plan(),
    interlocks: Interlock.all.map(lock => letters(@doors_where(gate => gate.is_on[Int(lock)]))),
    open: letters(@doors_where(gate => gate.is_open)),
    dusty: @sites.filter(site => site.is_dusty).map(site => site.room.place),
    airless: @sites.filter(site => site.is_empty).map(site => site.room.place),
    crew: @crew,
    par: 0,
  }
}

// This panics unless the puzzle has every post, and starts legally.
pub fn Puzzle.start(self) -> Station { @bare_shift().start() }

// A copy of the shift's start.
pub fn Design.of(shift: Shift) -> Design {
  start = shift.start()
  sites = List.filled_by(shift.plan.rooms.size, room => Site {
    room: shift.plan.rooms[room],
    is_dusty: start.state.is_dusty[room],
    is_empty: not start.state.has_air[room],
  })

  gates = List.filled_by(shift.plan.doorways.size, door => {
    Doorway { row, leads_down, column, .. } = shift.plan.doorways[door]
    locks = start.base.doors[door].interlocks
    Gate {
      gap: Gap { row, leads_down, column },
      is_open: start.state.open[door],
      is_on: [locks.has(:amber), locks.has(:cyan), locks.has(:pink)],
    }
  })

  puzzle = Puzzle.of(sites, gates, shift.crew) else panic("a shift is past the editor's limits")
  Design { title: shift.title, puzzle }
}
