// The lines that show how air, vacuum and dust travel.
import ../events { Flow }
import ../play
import ../rules/station { Exposure }
import ../shifts/plan { Plan }
import ./geometry { Point }
import ./trail

// A line from the middle of a route's first room, through each of its doors, to `end`.
fn line(plan: Plan, route: [Int], end: Point) -> Text {
  points = [middle(plan, route[0])] + trail.thresholds(plan, route) + [end]
  points.map(point => "{point.x.round()},{point.y.round()}").join(" ")
}

fn middle(plan: Plan, room: Int) -> Point { geometry.room_frame(plan.rooms[room]).center() }

// A puff that blows along the flow once, and fades.
pub view Gust(flow: Flow) {
  plan = play.plan

  <polyline
    class="gust of-{flow.element.name}"
    points={line(plan, flow.route, middle(plan, flow.room()))}
  />
}

// Rings everyone that vacuum would have reached without a suit, and shows its way to the first.
pub view Refusal(exposure: Exposure) {
  victims = exposure.members.map(member => trail.spot(play.plan, play.station.state.crew, member))

  <Danger route={exposure.route} ends={victims}><circle class="target" r="33"/></Danger>
}

// The way that dust or vacuum took to the crop.
pub view Blight(flow: Flow) {
  <Danger route={flow.route} ends={[middle(play.plan, flow.room())]}>
    <circle class="target" r="21"/>
    <path class="cross" d="M -8 -8 L 8 8 M 8 -8 L -8 8"/>
  </Danger>
}

// The children mark each of `ends`, and the line goes to the first, over any that are in its way.
view Danger(route: [Int], ends: [Point], children: view()) {
  points = line(play.plan, route, ends[0])

  <g class="danger-path">
    for i, end in ends[1..] key i { <g transform={end.translation()}>children()</g> }
    <polyline class="casing" points={points}/>
    <polyline class="dashes" points={points}/>
    <circle class="source" r="10" transform={middle(play.plan, route[0]).translation()}/>
    <g transform={ends[0].translation()}>children()</g>
  </g>
}
