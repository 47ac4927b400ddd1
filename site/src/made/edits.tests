import ../shifts/plan
import ../shifts/samples { sprawl, tiny }
import ./puzzle { Design }

pub fn edited(start: Puzzle, changes: [Edit]) -> Puzzle {
  var now = copy start
  for change in changes { now = apply(now, change) else panic("an edit was refused") }
  now
}

fn door(column: Int, row: Int, leads_down: Bool) -> Edit {
  :put_door(Gate { gap: Gap { row, leads_down, column }, is_on: [true, false, false] })
}

test "the order in which rooms and doors are placed makes no difference, and the crew's does" {
  base = edited(Puzzle(), [
    :put_room(new_site(:greenhouse, 1, 1)),
    :put_room(new_site(:galley, 2, 0)),
    :put_room(new_site(:quarters, 0, 0)),
    :put_room(new_site(:hub, 1, 0)),
    door(1, 0, true),
    door(1, 0, false),
    door(0, 0, false),
  ])
  hires = tiny.crew.map(hand => Edit.put_person(hand))
  expect edited(base, hires) == Design.of(tiny).puzzle
  expect edited(base, hires.reversed()) != Design.of(tiny).puzzle
}

test "removing a room removes its doors and people, and the other doors are lettered again" {
  moved = Hand { person: :cook, starts_in: :hub }
  left = edited(Design.of(tiny).puzzle, [:put_person(moved), :remove_room(:quarters)])
  expect left.plan() == plan.read("    H a K\n    b\n    G") and left.crew == [moved]
}

test "a room grows only into free cells, and loses the doors of those that it gives up" {
  start = Design.of(tiny).puzzle
  quarters = start.sites[0]
  expect Wall.all.filter(wall => apply(start, move_wall(quarters, wall, 1)) is not none)
    == [:bottom]
  expect Wall.all.all(wall => apply(start, move_wall(quarters, wall, -1)) is none)
  tall = edited(start, [move_wall(quarters, :bottom, 1)])
  expect tall.plan() == plan.read("Q a H b K\n    c\nQ   G")
  low = edited(tall, [move_wall(tall.sites[0], :top, -1)])
  expect low.plan() == plan.read("    H a K\n    b\nQ   G") and low.crew == tiny.crew
}

test "a tenth door or a sixth person is refused, until another has gone" {
  full = Design.of(sprawl).puzzle
  sixth = Edit.put_person(Hand { person: :mechanic, starts_in: :hub })
  expect apply(full, door(0, 0, true)) is none and apply(full, sixth) is none
  changed = edited(full, [
    :remove_door(full.gates[0].gap),
    door(0, 0, true),
    :remove_person(:astronomer),
    sixth,
  ])
  expect changed.gates.size == 9 and changed.crew[4].person == :mechanic
}
