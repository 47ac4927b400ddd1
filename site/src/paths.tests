// Brings about every kind of refusal and of loss in every shift, and measures the path that's drawn
// against the rooms, doors and people that are drawn. It uses none of the map's own geometry.
import test_tabs { BrowserTab, css, wait }
import ./events { Flow, Report }
import ./helpers { FakeSpeaker, open_shift, position }
import ./rules/station { Exposure, Station }
import ./shifts/campaign { shifts }
import ./shifts/shift { Shift }
import ./sound { Speaker }

with test_tabs, Speaker = FakeSpeaker {}

type Mishap = refusal(Exposure) | loss(Flow)

// The doors that bring a mishap about, and all that the last of them lets in.
data Scene { doors: List<Size>, flows: List<Flow> = [] }

// A shortest way to each mishap that the shift can have.
fn scenes_of(shift: Shift) -> Map<Mishap, Scene> {
  var scenes = Map<Mishap, Scene>(), seen = Set.of([shift.start().state])
  var leads = Deque<(Station, List<Size>)>.of([(shift.start(), [])])
  while leads.pop_front() is some((station, way)) {
    for door in 0..station.base.doors.size {
      doors = way + [door]
      match station.switch(door) {
        :refused(exposure) => _ = scenes.get_or_insert(:refusal(exposure), Scene { doors })
        :made(change) => {
          after = change.station
          report = Report { door, before: station.state, walks: change.walks }
          if after.status() is :spoiled(_, _) {
            flow = report.blight(after) else panic("a loss has no cause")
            _ = scenes.get_or_insert(:loss(flow), Scene { doors, flows: report.flows(after) })
          } else if after.status() == :under_way and seen.add(after.state) {
            leads.push_back((after, doors))
          }
        }
      }
    }
  }

  scenes
}

fn number(text: Str?) -> Int { text?.to_int() else panic("not a number") }

fn points_of(tab: BrowserTab, selector: Str) -> List<(Int, Int)> {
  points = tab.attribute(css(selector), "points") else panic("it has no points")
  points.words().list().map(point => (number(point.cut(',').0), number(point.cut(',').1)))
}

fn is_inside(tab: BrowserTab, shift: Shift, room: Int, point: (Int, Int)) -> Bool {
  selector = ".room.at-{shift.plan.rooms[room].place.name}"
  (left, top) = position(tab, selector)
  width = number(tab.attribute(css("{selector} > .floor"), "width"))
  height = number(tab.attribute(css("{selector} > .floor"), "height"))
  left < point.0 < left + width and top < point.1 < top + height
}

// The line has two points in each room of the route, and goes from one room to the next straight
// through the middle of their door. Rooms are rectangles, so it then crosses no wall.
fn check_line(tab: BrowserTab, shift: Shift, points: [(Int, Int)], route: [Int]) {
  expect points.size == 2 * route.size
  for i, point in points { expect is_inside(tab, shift, route[i / 2], point) }
  for i in 1..route.size {
    letter = shift.plan.doorway_between(route[i - 1], route[i]).letter.upper_ascii()
    (x, y) = position(tab, "[aria-label='Door {letter}'] > g:first-child")
    (from, to) = (points[2 * i - 1], points[2 * i])
    expect (from.0 + to.0, from.1 + to.1) == (2 * x, 2 * y)
    expect from.0 == to.0 or from.1 == to.1
  }
}

fn ring(tab: BrowserTab, index: Int) -> (Int, Int) {
  position(tab, ".danger-path > g:nth-of-type({index + 1}):has(> .target)")
}

// Returns where the line ends.
fn check_danger(tab: BrowserTab, shift: Shift, route: [Int]) -> (Int, Int) {
  points = points_of(tab, ".danger-path .dashes")
  end = points[points.size - 1]
  check_line(tab, shift, points, route)
  expect points_of(tab, ".danger-path .casing") == points
  expect position(tab, ".danger-path .source") == points[0]
  expect position(tab, ".danger-path > g:last-child:has(> .target)") == end
  for part in ["dashes", "source", "target"] { expect tab.is_visible(css(".danger-path .{part}")) }
  end
}

fn check_scene(tab: BrowserTab, shift: Shift, mishap: Mishap, scene: Scene) {
  match mishap {
    :refusal(exposure) => {
      people = exposure.members.map(member => shift.crew[member].person)
      spots = people.map(person => position(tab, "[data-person={person.name}]"))
      expect check_danger(tab, shift, exposure.route) == spots[0]
      expect List.filled_by(tab.count(css(".target")), i => ring(tab, i)) == spots[1..] + [spots[0]]
      expect tab.texts(css(".message strong"))[0].ends_with(match people.map(it => it.called) {
        [a] => "refused: {a} has no suit."
        [a, b] => "refused: {a} and {b} have no suits."
        [a, b, c] => "refused: {a}, {b} and {c} have no suits."
        [a, b, c, d] => "refused: {a}, {b}, {c} and {d} have no suits."
        else => panic("no shift has five people without suits")
      })
    }
    :loss(flow) => {
      end = check_danger(tab, shift, flow.route)
      expect is_inside(tab, shift, shift.plan.find(:greenhouse), end)
      expect tab.count(css(".target")) == 1
    }
  }

  expect tab.count(css(".gust")) == scene.flows.size
  for i, flow in scene.flows {
    gust = ".gust.of-{flow.element.name}:nth-of-type({i + 1})"
    check_line(tab, shift, points_of(tab, gust), flow.route)
  }
}

fn view_box(tab: BrowserTab) -> Text? { tab.attribute(css(".map"), "viewBox") }

// The window is turned while each path is showing, so half are first drawn on an upright phone.
test "every refusal and loss is drawn through the doors to its victim, on a wide or an upright map" {
  set_time_limit(120s)
  index = each(2..shifts.size)
  (shift, tab) = (shifts[index], open_shift(index + 1))
  scenes = scenes_of(shift)
  expect not scenes.is_empty()
  tab.set_frame_rate(1)
  wide_box = view_box(tab)
  var is_upright = false
  for mishap, scene in scenes {
    tab.press("r")
    for door in scene.doors { tab.press(shift.plan.doorways[door].letter) }
    check_scene(tab, shift, mishap, scene)
    is_upright = not is_upright
    if is_upright { tab.resize(390, 800) } else { tab.resize(1200, 800) }
    wait(1s)
    expect (view_box(tab) != wide_box) == (is_upright and shift.plan.columns() > shift.plan.rows())
    check_scene(tab, shift, mishap, scene)
  }
}

test "the first two shifts have nothing to refuse or to lose" {
  expect scenes_of(shifts[0]).is_empty() and scenes_of(shifts[1]).is_empty()
}
