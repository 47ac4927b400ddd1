// The places on the editor's map that can be chosen.
import ../made/puzzle { Gap, Puzzle, columns, rows, sides }
import ../shifts/places { Place }

// A gap is only a spot if it's between two rooms. It may or may not have a door.
pub type Spot = free(column: Int, row: Int) | room(Place) | gap(Gap)

// Every spot, in reading order, with its middle in half cells.
pub fn of(puzzle: Puzzle) -> Map<Spot, (Int, Int)> {
  var found = Map<Spot, (Int, Int)>()
  for y in 0..2 * rows - 1 {
    for x in 0..2 * columns - 1 {
      (column, row) = (x / 2, y / 2)
      if x % 2 != y % 2 {
        gap = Gap { row, leads_down: y % 2 == 1, column }
        if sides(puzzle.sites, gap) is not none { found[:gap(gap)] = (x, y) }
      } else if x % 2 == 1 {
        continue
      } else if puzzle.sites.first_where(it => it.room.covers(column, row))?.room is some(room) {
        found[:room(room.place)] = (room.left + room.right, room.top + room.bottom)
      } else {
        found[:free(column, row)] = (x, y)
      }
    }
  }

  found
}

// Where an arrow key goes, which is the nearest spot that way, and straight on if it can.
pub fn next(puzzle: Puzzle, from: Spot, across: Int, down: Int) -> Spot? {
  all = of(puzzle)
  (from_x, from_y) = try all.get(from)
  var ahead = List<(Spot, Int)>()
  for spot, (x, y) in all {
    onward = (x - from_x) * across + (y - from_y) * down
    aside = ((x - from_x) * down + (y - from_y) * across).abs()
    if onward > 0 { ahead.push((spot, onward + 3 * aside)) }
  }

  (try ahead.min_by(it => it.1)).0
}

// Its button on the map has this id, after "spot-".
pub fn Spot.id(self) -> Text {
  match self {
    :free(column, row) => "cell-{column}-{row}"
    :room(place) => "room-{place.name}"
    :gap(gap) => "{if gap.leads_down { "below" } else { "beside" }}-{gap.column}-{gap.row}"
  }
}
