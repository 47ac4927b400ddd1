// Where things are on the map, in the drawing's own units.
import ../shifts/plan { Doorway, Room }

const cell_width = 232.0
const cell_height = 208.0

// Each room stands back this far from the edge of its cells, which leaves a gap for the doors.
const inset = 32.0
const threshold_depth = inset + 28.0

pub const least_room_height = cell_height - 2.0 * inset

pub data Point { x: F64, y: F64 }
pub data Frame { x: F64, y: F64, width: F64, height: F64 }

pub fn Point.translation(self) -> Text { "translate({@x.round()} {@y.round()})" }

pub fn Point.distance_to(self, other: Point) -> F64 {
  (across, down) = (other.x - @x, other.y - @y)
  (across * across + down * down).sqrt()
}

pub fn Point.toward(self, other: Point, share: F64) -> Point {
  Point { x: @x + (other.x - @x) * share, y: @y + (other.y - @y) * share }
}

pub fn Frame.center(self) -> Point { Point { x: @x + @width / 2.0, y: @y + @height / 2.0 } }

pub fn room_frame(room: Room) -> Frame { cells_frame(room.left, room.top, room.right, room.bottom) }

pub fn cells_frame(left: Int, top: Int, right: Int, bottom: Int) -> Frame {
  Frame {
    x: F64(left) * cell_width + inset,
    y: F64(top) * cell_height + inset,
    width: F64(right - left + 1) * cell_width - 2.0 * inset,
    height: F64(bottom - top + 1) * cell_height - 2.0 * inset,
  }
}

pub fn door_point(doorway: Doorway) -> Point {
  gap_point(doorway.column, doorway.row, doorway.leads_down)
}

pub fn gap_point(column: Int, row: Int, leads_down: Bool) -> Point {
  (across, down) = if leads_down { (0.5, 1.0) } else { (1.0, 0.5) }
  Point { x: (F64(column) + across) * cell_width, y: (F64(row) + down) * cell_height }
}

// A step inside one of the doorway's two rooms.
pub fn threshold(doorway: Doorway, room: Int) -> Point {
  door = door_point(doorway)
  step = if room == doorway.first_room { -threshold_depth } else { threshold_depth }
  if doorway.leads_down {
    Point { ..door, y: door.y + step }
  } else {
    Point { ..door, x: door.x + step }
  }
}

pub fn view_box(columns: Int, rows: Int) -> Text {
  "0 0 {F64(columns) * cell_width} {F64(rows) * cell_height}"
}
