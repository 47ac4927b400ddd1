// What can be wrong with a design, short of there being no way to win it.
import unicode
import ../events { Element }
import ../rules/air
import ../rules/doors { Interlock }
import ../rules/spread
import ../rules/station { Blight }
import ./puzzle { Design, Puzzle }

pub const longest_title = 30

pub type Fault =
  | no_title
  | long_title
  | no_greenhouse
  | no_crew
  | no_post(member: Size)
  | clash(lock: Interlock, doors: List<Size>)
  | exposed(members: List<Size>)
  | about_to_enter(element: Element, rooms: List<Size>)
  | already_lost(room: Size, by: Blight)
  | already_won

pub fn of(design: Design) -> List<Fault> { of_title(design.title) + of_puzzle(design.puzzle) }

fn of_title(title: Str) -> List<Fault> {
  if unicode.trim(title).is_empty() { return [:no_title] }
  if title.char_count() > longest_title { [:long_title] } else { [] }
}

pub fn of_puzzle(puzzle: Puzzle) -> List<Fault> {
  var found = missing_parts(puzzle) + clashes(puzzle) + exposure(puzzle) + movements(puzzle)
  if puzzle.find(:greenhouse) is some(room) {
    crop = puzzle.sites[room]
    if crop.is_empty or crop.is_dusty {
      found.push(:already_lost(room, if crop.is_empty { :vacuum } else { :dust }))
    }
  }

  if found.is_empty() and puzzle.start().status() == :complete { found.push(:already_won) }
  found
}

fn missing_parts(puzzle: Puzzle) -> List<Fault> {
  var found = List<Fault>()
  if puzzle.find(:greenhouse) is none { found.push(:no_greenhouse) }
  if puzzle.crew.is_empty() { found.push(:no_crew) }
  for member, hand in puzzle.crew {
    if puzzle.find(hand.person.post) is none { found.push(:no_post(member)) }
  }

  found
}

fn clashes(puzzle: Puzzle) -> List<Fault> {
  var found = List<Fault>()
  for lock in Interlock.all {
    open = puzzle.doors_where(gate => gate.is_open and gate.is_on[Int(lock)])
    if open.size > 1 { found.push(:clash(lock, open)) }
  }

  found
}

fn exposure(puzzle: Puzzle) -> List<Fault> {
  var members = List<Size>()
  for member, hand in puzzle.crew {
    is_in_vacuum = puzzle.sites.any(site => site.room.place == hand.starts_in and site.is_empty)
    if is_in_vacuum and not hand.has_suit { members.push(member) }
  }

  if members.is_empty() { [] } else { [:exposed(members)] }
}

// Lets the air and the dust settle as the game would, and sees which rooms that changes.
fn movements(puzzle: Puzzle) -> List<Fault> {
  base = puzzle.bare_shift().base()
  open = List.filled_by(base.doors.size, door => puzzle.gates[door].is_open)
  rooms = List<Size>.filled_by(base.rooms.size, room => room)
  had_air = rooms.map(room => not puzzle.sites[room].is_empty)
  was_dusty = rooms.map(room => puzzle.sites[room].is_dusty)
  has_air = air.settled(base, open, had_air)
  is_dusty = spread.reached(base.doors, open, was_dusty)

  var found = List<Fault>()
  for element in Element.all {
    entered = rooms.filter(room => match element {
      :air => has_air[room] and not had_air[room]
      :vacuum => had_air[room] and not has_air[room]
      :dust => is_dusty[room] and not was_dusty[room]
    })

    if not entered.is_empty() { found.push(:about_to_enter(element, entered)) }
  }

  found
}
