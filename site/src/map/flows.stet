// The lines that show how air, vacuum and dust travel.
import ../events { Flow }
import ../play
import ../rules/station { Exposure }
import ../shifts/plan { Plan }
import ./geometry { Point }
import ./trail

// A line from the middle of a route's first room, through each of its doors, to `end`.
fn line(plan: Plan, route: [Int], end: Point) -> Text {
  points = [middle(plan, route[0])] + trail.thresholds(plan, route) + [end]
  points.map(point => "{point.x.round()},{point.y.round()}").join(" ")
}

fn middle(plan: Plan, room: Int) -> Point { geometry.room_frame(plan.rooms[room]).center() }

// A puff that blows along the flow once, and fades.
pub view Gust(flow: Flow) {
  plan = play.plan

  <polyline
    class="gust of-{flow.element.name}"
    points={line(plan, flow.route, middle(plan, flow.room()))}
  />
}

// The way that vacuum would have taken to someone without a suit.
pub view Refusal(exposure: Exposure) {
  plan = play.plan
  victim = trail.spot(plan, play.station.state.crew, exposure.member)

  <Danger route={exposure.route} end={victim}><circle class="target" r="33"/></Danger>
}

// The way that dust or vacuum took to the crop.
pub view Blight(flow: Flow) {
  <Danger route={flow.route} end={middle(play.plan, flow.room())}>
    <circle class="target" r="21"/>
    <path class="cross" d="M -8 -8 L 8 8 M 8 -8 L -8 8"/>
  </Danger>
}

// The children mark the end of the line.
view Danger(route: [Int], end: Point, children: view()) {
  points = line(play.plan, route, end)

  <g class="danger-path">
    <polyline class="casing" points={points}/>
    <polyline class="dashes" points={points}/>
    <circle class="source" r="10" transform={middle(play.plan, route[0]).translation()}/>
    <g transform={end.translation()}>children()</g>
  </g>
}
