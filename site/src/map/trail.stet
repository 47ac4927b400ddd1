// Where the crew stand, and where they are partway through a walk.
import ../rules/crew { Member }
import ../screen
import ../shifts/plan { Plan }
import ./geometry { Point }

// In the drawing's units a second.
const walking_speed = 400.0

// The first person sets off once the door has opened, and the others follow in single file.
const first_start = 0.3
const stagger = 0.14

const elbow_room = 50.0

// On the small map, a person and their name take up this much of the floor.
const named_width = 80.0
const named_height = 96.0

// The room's sign and its condition take this much of its height.
const sign_height = 48.0

// How many rows the people in a room need for large names, or none if those don't fit.
fn named_rows(plan: Plan, crew: [Member], room: Size) -> Int? {
  frame = geometry.room_frame(plan.rooms[room])
  count = crew.count(other => other.room == room)
  for rows in 1..=count {
    if F64(rows) * named_height > frame.height - sign_height { break }
    if F64(count.ceil_div(rows)) * named_width <= frame.width - 8.0 { return rows }
  }

  none
}

pub fn shows_names(plan: Plan, crew: [Member], room: Size) -> Bool {
  not screen.has_small_map or named_rows(plan, crew, room) is not none
}

// People who share a room stand in a row across its middle. On the small map they spread out, in
// several rows if need be, when that makes room for their names.
pub fn spot(plan: Plan, crew: [Member], member: Size) -> Point {
  room = crew[member].room
  frame = geometry.room_frame(plan.rooms[room])
  count = crew.count(other => other.room == room)
  place = crew[..member].count(other => other.room == room)
  if screen.has_small_map and named_rows(plan, crew, room) is some(rows) {
    across = count.ceil_div(rows)
    row = place / across
    return Point {
      x: frame.center().x + offset(place % across, min(across, count - row * across), named_width),
      y: frame.center().y + offset(row, rows, named_height),
    }
  }

  spacing = min(elbow_room, (frame.width - 8.0) / F64(count))
  Point { ..frame.center(), x: frame.center().x + offset(place, count, spacing) }
}

// How far one of several evenly spaced places is from their middle.
fn offset(place: Int, count: Int, spacing: F64) -> F64 {
  (F64(place) - F64(count - 1) / 2.0) * spacing
}

// The points just before and just after each door of a route. Lines between them stay clear of the
// walls.
pub fn thresholds(plan: Plan, route: [Int]) -> List<Point> {
  var points = List<Point>()
  for i in 1..route.size {
    doorway = plan.doorway_between(route[i - 1], route[i])
    points.extend([
      geometry.threshold(doorway, route[i - 1]),
      geometry.threshold(doorway, route[i]),
    ])
  }

  points
}

// A walk on the map. Its legs, from each point to the next, cross a room and a door by turns.
pub data Trail { points: List<Point>, starts_at: F64 }

pub fn Trail.new(
  plan: Plan,
  before: [Member],
  after: [Member],
  member: Size,
  route: [Int],
) -> Trail {
  Trail {
    points: [spot(plan, before, member)] + thresholds(plan, route) + [spot(plan, after, member)],
    starts_at: first_start + stagger * F64(member),
  }
}

fn Trail.leg_seconds(self, leg: Int) -> F64 {
  @points[leg].distance_to(@points[leg + 1]) / walking_speed
}

pub fn Trail.ends_at(self) -> F64 {
  var seconds = @starts_at
  for leg in 0..@points.size - 1 { seconds += @leg_seconds(leg) }
  seconds
}

pub data Pose { point: Point, rooms_crossed: Size, is_walking: Bool }

pub fn Trail.pose_at(self, seconds: F64) -> Pose {
  var left = seconds - @starts_at
  if left <= 0.0 {
    return Pose { point: @points[0], rooms_crossed: 0, is_walking: false }
  }

  for leg in 0..@points.size - 1 {
    needed = @leg_seconds(leg)
    if left < needed {
      return Pose {
        point: @points[leg].toward(@points[leg + 1], left / needed),
        rooms_crossed: (leg + 1) / 2,
        is_walking: true,
      }
    }

    left -= needed
  }

  Pose { point: @points[@points.size - 1], rooms_crossed: @points.size / 2, is_walking: false }
}
