// The whole base seen from above, drawn from the ground up.
import ../play
import ./doorways
import ./flows
import ./people
import ./rooms
import ./stage { Stage }
import ./surface

pub view BaseMap() {
  live state = play.station.state

  <Stage
    key={play.current.saved_name()}
    label="Map of the base"
    seed={if play.current is :numbered(index) { index } else { surface.made_seed }}
    columns={play.plan.columns()}
    rows={play.plan.rows()}
  >
    for i, room in play.plan.rooms key i {
      <rooms.Module
        room={room}
        has_air={@state.has_air[i]}
        is_dusty={@state.is_dusty[i]}
        is_post={@state.crew.any(member => member.post == i)}
      />
    }
    for i, doorway in play.plan.doorways key i {
      <doorways.Tunnel doorway={doorway} has_air={@state.has_air} is_dusty={@state.is_dusty}/>
    }
    if play.eyed_door is some(door) and not play.is_refused(door) {
      <doorways.Wires from={door}/>
    }
    for i, doorway in play.plan.doorways key i { <doorways.Hatch index={i} doorway={doorway}/> }
    <Paths key={play.event_count}/>
    for i in 0..@state.crew.size { <people.Walker index={i}/> }
  </Stage>
}

view Paths() {
  if play.aftermath.acted_out is some(report) {
    for i, flow in report.flows(play.station) key i { <flows.Gust flow={flow}/> }
  }
  match play.aftermath.setback {
    some(:refusal(_, exposure)) => <flows.Refusal exposure={exposure}/>
    some(:loss(flow)) => <flows.Blight flow={flow}/>
    none => {}
  }
}
