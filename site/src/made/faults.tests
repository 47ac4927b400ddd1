import random
import ../rules/base { Base }
import ../rules/crew { Member }
import ../rules/doors { Door }
import ../rules/station { State, Station }
import ../shifts/campaign { shifts }
import ../shifts/places { Person, Place }
import ../shifts/samples { tiny }
import ../shifts/shift { Hand }
import ./edits { Edit, Wall, edited }
import ./puzzle { Gap, Gate, Site }

const plain = Design.of(tiny).puzzle

pub fn tiny_with(changes: [Edit]) -> Design {
  Design { title: tiny.title, puzzle: edited(plain, changes) }
}

pub fn opened(door: Size) -> Edit { :put_door(Gate { ..plain.gates[door], is_open: true }) }

pub fn dusted(room: Size) -> Edit { :put_room(Site { ..plain.sites[room], is_dusty: true }) }

pub fn emptied(room: Size) -> Edit { :put_room(Site { ..plain.sites[room], is_empty: true }) }

pub fn placed(person: Person, starts_in: Place) -> Edit { :put_person(Hand { person, starts_in }) }

fn after(changes: [Edit]) -> List<Fault> { of(tiny_with(changes)) }

expect after([]) == [] and after([opened(0)]) == [] and after([dusted(0)]) == []
expect after([opened(0), opened(1)]) == [:clash(:amber, [0, 1])]
expect after([emptied(0)]) == [:exposed([0, 1])]
expect after([dusted(2), opened(1)]) == [:about_to_enter(:dust, [1])]
expect after([emptied(2), opened(1)]) == [:about_to_enter(:vacuum, [1])]
expect after([placed(:chemist, :hub)]) == [:no_post(2)]
expect after([placed(:cook, :galley), placed(:botanist, :greenhouse)]) == [:already_won]
expect after([placed(:cook, :galley), placed(:botanist, :greenhouse), opened(2)]) == []
expect after([dusted(3)]) == [:already_lost(3, :dust)]
expect after([emptied(3)]) == [:already_lost(3, :vacuum)]
expect after([:remove_room(:quarters)]) == [:no_crew]
expect of(Design { title: " \u{a0}", puzzle: Puzzle() }) == [:no_title, :no_greenhouse, :no_crew]
expect of_title("🌱".repeat(30)) == [] and of_title("a".repeat(31)) == [:long_title]

test "an empty air plant is about to fill, even with no door" {
  plant = Site { ..edits.new_site(:air_plant, 3, 2), is_empty: true }
  expect after([:put_room(plant)]) == [:about_to_enter(:air, [4])]
}

fn random_edit(edit rng: random.Rng, now: Puzzle) -> Edit {
  site = now.sites[rng.below(now.sites.size)]
  gap = Gap { row: rng.below(3), leads_down: rng.below(2) == 0, column: rng.below(4) }
  person = Person.all[rng.below(Person.all.size)]
  coins = List.filled_by(4, _ => rng.below(2) == 0)
  match rng.below(10) {
    0 => :put_room(edits.new_site(Place.all[rng.below(Place.all.size)], gap.column, gap.row))
    1 => :put_room(Site { ..site, is_dusty: coins[0], is_empty: coins[1] })
    2 => edits.move_wall(site, Wall.all[rng.below(4)], if coins[0] { 1 } else { -1 })
    3 if now.sites.size > 1 => :remove_room(site.room.place)
    4 => :remove_door(gap)
    5 => :remove_person(person)
    6 => :put_person(Hand { person, starts_in: site.room.place, has_suit: coins[0] })
    else => :put_door(Gate { gap, is_open: coins[0], is_on: [coins[1], coins[2], coins[3]] })
  }
}

// One of the 13 after a few edits, which often leave it fit to play.
pub fn random_puzzle(seed: u64) -> Puzzle {
  var rng = random.new(seed)
  var now = Design.of(shifts[rng.below(shifts.size)]).puzzle
  for _ in 0..=rng.below(10) {
    now = edits.apply(now, random_edit(edit rng, now)) else continue
  }

  now
}

// The start, worked out from the puzzle without going by way of a Shift and its letters.
pub fn model_start(made: Puzzle) -> Station? {
  var cells = Map<(Int, Int), Size>(), crew = List<Member>()
  for i, site in made.sites {
    for x in site.room.left..=site.room.right {
      for y in site.room.top..=site.room.bottom { cells[(x, y)] = i }
    }
  }

  places = made.sites.map(site => site.room.place)
  for hand in made.crew {
    (room, post) = (try places.find(hand.starts_in), try places.find(hand.person.post))
    crew.push(Member { room, post, has_suit: hand.has_suit })
  }

  all_doors = made.gates.map(gate => {
    (x, y) = (gate.gap.column, gate.gap.row)
    Door {
      first_room: cells[(x, y)],
      second_room: cells[if gate.gap.leads_down { (x, y + 1) } else { (x + 1, y) }],
      interlocks: Interlock.all.filter(lock => gate.is_on[Int(lock)]),
    }
  })

  Station.start(
    Base { rooms: places.map(place => place.role), doors: all_doors },
    State {
      open: made.gates.map(gate => gate.is_open),
      has_air: made.sites.map(site => not site.is_empty),
      is_dusty: made.sites.map(site => site.is_dusty),
      crew,
    },
  )
}

test "a puzzle has no fault exactly when the rules accept its start, and it's still to play" (
  seed: u64,
) {
  made = random_puzzle(seed)
  has_parts = made.crew.size > 0 and made.sites.any(site => site.room.place == :greenhouse)
  start = model_start(made)
  expect of_puzzle(made).is_empty() == (has_parts and start?.status() == :under_way)
  if start is some(station) { expect made.start() == station }
}
