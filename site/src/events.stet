// The last thing that happened, which the page acts out and describes.
import ./rules/air
import ./rules/spread
import ./rules/station { Exposure, State, Station }

// `walks` has the rooms that each member of the crew went through.
pub data Report { door: Size, before: State, walks: List<List<Int>> }

pub type Press = made(Report) | refused(door: Size, exposure: Exposure)

// A change of `door` was taken out, and the other doors were pressed again. Those in `refused` and
// `too_late` made no change this time, and `exposed` has everyone that a refusal protected. `last`
// is the last press that was made or refused, so it's the only one that's true of the map.
pub data Removal {
  door: Size,
  refused: List<Size> = [],
  exposed: List<Size> = [],
  too_late: List<Size> = [],
  last: Press? = none,
}

pub type Event =
  | began
  | resumed(last: Report)
  | undone
  | changed(Report)
  | refused(door: Size, exposure: Exposure)
  | took_out(Removal)
  | thinking
  | hinted(door: Size, changes_left: Int)
  | stuck
  | gave_up

// What went wrong. Its path is drawn on the map, and named in the message.
pub type Setback = refusal(door: Size, exposure: Exposure) | loss(Flow)

// What an event shows, which the map, the message and the sounds all follow. `acted_out` is a
// change whose walks, gusts and doors are played.
pub data Aftermath { acted_out: Report? = none, setback: Setback? = none, is_silent: Bool = false }

pub fn Event.aftermath(self, after: Station) -> Aftermath {
  match self {
    :changed(report) => Aftermath { acted_out: report, setback: report.loss(after) }
    :refused(door, exposure) => Aftermath { setback: :refusal(door, exposure) }
    :resumed(last) => Aftermath { setback: last.loss(after), is_silent: true }
    :took_out(removal) => Aftermath { setback: removal.last?.setback(after) }
    :began | :undone | :thinking | :hinted(_, _) | :stuck | :gave_up => Aftermath {}
  }
}

fn Press.setback(self, after: Station) -> Setback? {
  match self {
    :made(report) => report.loss(after)
    :refused(door, exposure) => :refusal(door, exposure)
  }
}

fn Report.loss(self, after: Station) -> Setback? { :loss(try @blight(after)) }

pub type Element = air | vacuum | dust

// Something got into the last room of `route`, from the first.
pub data Flow { element: Element, route: List<Int> } where route.size > 0

pub fn Flow.room(self) -> Int {
  claim @route.last() == result

  @route[@route.size - 1]
}

// Whether the change let this into the room.
spec fn got_in(before: State, after: State, element: Element, room: Int) -> Bool {
  0 <= room < after.has_air.size and match element {
    :air => after.has_air[room] and not before.has_air[room]
    :vacuum => before.has_air[room] and not after.has_air[room]
    :dust => after.is_dusty[room] and not before.is_dusty[room]
  }
}

// The flow ends in a room that its element got into, and comes through open doors from the cause.
spec fn is_true_flow(before: State, after: Station, flow: Flow) -> Bool {
  (base, open) = (after.base, after.state.open)
  got_in(before, after.state, flow.element, flow.room()) and match flow.element {
    :air => spread.is_best(base.doors, open, base.air_plants(), flow.route, flow.room())
    :vacuum => air.is_vacuum_route(base, open, before.has_air, flow.route, flow.room())
    :dust => spread.is_best(base.doors, open, before.is_dusty, flow.route, flow.room())
  }
}

// Every room whose air or dust the change altered, with the way that it came.
pub fn Report.flows(self, after: Station) -> List<Flow> {
  claim every flow in result { is_true_flow(@before, after, flow) }
  claim every room in 0..after.base.rooms.size {
    every element: Element {
      if got_in(@before, after.state, element, room) {
        any flow in result { flow.element == element and flow.room() == room }
      }
    }
  }

  from_leak = after.routes_from(after.base.leaks())
  from_empty = after.routes_from(air.airless(@before.has_air))
  from_plant = after.routes_from(after.base.air_plants())
  from_dust = after.routes_from(@before.is_dusty)

  var flows = List<Flow>()
  for room, has_air in after.state.has_air {
    if has_air and not @before.has_air[room] {
      flows.push(flow(:air, from_plant[room]))
    } else if @before.has_air[room] and not has_air {
      flows.push(
        flow(:vacuum, if from_leak[room] is none { from_empty[room] } else { from_leak[room] })
      )
    }

    if after.state.is_dusty[room] and not @before.is_dusty[room] {
      flows.push(flow(:dust, from_dust[room]))
    }
  }

  flows
}

fn flow(element: Element, take route: List<Int>?) -> Flow {
  Flow { element, route: route else panic("a room changed that nothing could reach") }
}

// The flow that ruined the crop, if the change did.
pub fn Report.blight(self, after: Station) -> Flow? {
  claim if result is some(flow) {
    is_true_flow(@before, after, flow)
      and flow.element != :air
      and after.status()
        == :spoiled(flow.room(), if flow.element == :dust { :dust } else { :vacuum })
  }

  claim if after.status() is :spoiled(room, _)
      and @before.has_air[room]
      and not @before.is_dusty[room] {
    result is not none
  }

  :spoiled(room, blight) = after.status() else return none
  element: Element = if blight == :dust { :dust } else { :vacuum }
  @flows(after).first_where(it => it.room() == room and it.element == element)
}

// The doors that shut because their partner opened.
pub fn Report.slammed(self, after: Station) -> List<Int> {
  List
    .filled_by(@before.open.size, door => door)
    .filter(door => door != @door and @before.open[door] and not after.state.open[door])
}
