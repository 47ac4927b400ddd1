// The last thing that happened, which the page acts out and describes.
import ./rules/air
import ./rules/station { Exposure, State, Station }

// `walks` has the rooms that each member of the crew went through.
pub data Report { door: Size, before: State, walks: List<List<Int>> }

pub type Event =
  | began
  | undone
  | changed(Report)
  | refused(door: Size, exposure: Exposure)
  | thinking
  | hinted(door: Size, changes_left: Int)
  | stuck

pub type Element = air | vacuum | dust

// Something got into the last room of `route`, from the first.
pub data Flow { element: Element, route: List<Int> }

pub fn Flow.room(self) -> Int { @route[@route.size - 1] }

// Every room whose air or dust the change altered, with the way that it came.
pub fn Report.flows(self, after: Station) -> List<Flow> {
  from_leak = after.routes_from(after.base.leaks())
  from_empty = after.routes_from(air.airless(@before.has_air))
  from_plant = after.routes_from(after.base.air_plants())
  from_dust = after.routes_from(@before.is_dusty)

  var flows = List<Flow>()
  for room, has_air in after.state.has_air {
    if has_air and not @before.has_air[room] {
      flows.push(flow(:air, from_plant[room]))
    } else if @before.has_air[room] and not has_air {
      flows.push(
        flow(:vacuum, if from_leak[room] is none { from_empty[room] } else { from_leak[room] })
      )
    }

    if after.state.is_dusty[room] and not @before.is_dusty[room] {
      flows.push(flow(:dust, from_dust[room]))
    }
  }

  flows
}

fn flow(element: Element, take route: List<Int>?) -> Flow {
  Flow { element, route: route else panic("a room changed that nothing could reach") }
}

// The flow that ruined the crop, if the change did.
pub fn Report.blight(self, after: Station) -> Flow? {
  :spoiled(room, blight) = after.status() else return none
  element: Element = if blight == :dust { :dust } else { :vacuum }
  @flows(after).first_where(it => it.room() == room and it.element == element)
}

// The doors that shut because their partner opened.
pub fn Report.slammed(self, after: Station) -> List<Int> {
  List
    .filled_by(@before.open.size, door => door)
    .filter(door => door != @door and @before.open[door] and not after.state.open[door])
}
