// Reads a floor plan that's drawn in text, such as this one:
//
//     Q a H   H
//         b
//         G
//
// A capital is a cell of a room, and a room may cover several. A small letter is a door between the
// cells on either side of it. Plans are part of the source, so a mistake in one is a panic.
import ./places { Place }

// A cell takes this many characters across and lines down, counting the gap that its doors are in.
const cell_width = 4
const cell_height = 2

// A room covers the cells from `left` to `right` and from `top` to `bottom`, inclusive.
pub data Room { place: Place, left: Int, top: Int, right: Int, bottom: Int }

pub fn Room.covers(self, column: Int, row: Int) -> Bool {
  @left <= column <= @right and @top <= row <= @bottom
}

// A doorway leads out of the cell at `column` and `row`, either to the right or downward.
pub data Doorway {
  letter: Text,
  column: Int,
  row: Int,
  leads_down: Bool,
  first_room: Size,
  second_room: Size,
}

// What the player knows its door by.
pub fn Doorway.name(self) -> Text { @letter.upper_ascii() }

// Rooms and doorways are both in reading order.
pub data Plan { rooms: List<Room>, doorways: List<Doorway> }

pub fn read(drawing: Str) -> Plan {
  lines = drawing.lines()
  var plan = Plan { rooms: [], doorways: [] }
  for y, line in lines {
    for x, mark in line.bytes {
      if mark is 'A'..='Z' {
        plan.add_cell(place_of(mark), x / cell_width, y / cell_height)
      }
    }
  }

  for y, line in lines {
    for x, mark in line.bytes {
      if mark is 'a'..='z' { plan.add_doorway("{Char(mark)}", x, y) }
    }
  }

  plan
}

fn place_of(mark: u8) -> Place {
  Place.all.first_where(place => place.letter[0] == mark) else panic("a plan has an unknown room")
}

fn Plan.add_cell(edit self, place: Place, column: Int, row: Int) {
  if @rooms.find_where(room => room.place == place) is some(known) {
    @rooms[known].right = column
    @rooms[known].bottom = row
  } else {
    @rooms.push(Room { place, left: column, top: row, right: column, bottom: row })
  }
}

fn Plan.add_doorway(edit self, letter: Str, x: Int, y: Int) {
  (column, row) = (x / cell_width, y / cell_height)
  leads_down = y % cell_height != 0
  first_room = @room_at(column, row)
  second_room = if leads_down { @room_at(column, row + 1) } else { @room_at(column + 1, row) }
  @doorways.push(Doorway { letter, column, row, leads_down, first_room, second_room })
}

fn Plan.room_at(self, column: Int, row: Int) -> Size {
  @rooms.find_where(room => room.covers(column, row))
    else panic("a plan has a door that leads nowhere")
}

pub fn Plan.find(self, place: Place) -> Size {
  @rooms.find_where(room => room.place == place)
    else panic("a plan lacks a room that its shift names")
}

// Two rooms have at most one door between them, which the campaign's tests check.
pub fn Plan.doorway_between(self, one: Int, other: Int) -> Doorway {
  @doorways.first_where(
    it => (it.first_room, it.second_room) == (one, other)
      or (it.first_room, it.second_room) == (other, one)
  ) else panic("a route goes through a wall")
}

pub fn Plan.columns(self) -> Int { (@rooms.map(room => room.right).max() else 0) + 1 }

pub fn Plan.rows(self) -> Int { (@rooms.map(room => room.bottom).max() else 0) + 1 }

// The same plan with no empty columns to its left or rows above it.
pub fn Plan.trimmed(self) -> Plan {
  across = @rooms.map(room => room.left).min() else 0
  down = @rooms.map(room => room.top).min() else 0
  Plan {
    rooms: @rooms.map(it => Room {
      ..it,
      left: it.left - across,
      top: it.top - down,
      right: it.right - across,
      bottom: it.bottom - down,
    }),
    doorways: @doorways.map(it => Doorway { ..it, column: it.column - across, row: it.row - down }),
  }
}

// The same plan with its rows and columns swapped, for a tall screen. Every room and doorway keeps
// its position in the lists.
pub fn Plan.turned(self) -> Plan {
  Plan {
    rooms: @rooms.map(it => Room {
      ..it,
      left: it.top,
      top: it.left,
      right: it.bottom,
      bottom: it.right,
    }),
    doorways: @doorways.map(it => Doorway {
      ..it,
      column: it.row,
      row: it.column,
      leads_down: not it.leads_down,
    }),
  }
}
