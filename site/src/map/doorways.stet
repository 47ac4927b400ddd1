// The doors, and the wiring between them.
import ../play
import ../rules/doors { Door }
import ../shifts/plan { Doorway }
import ./geometry { Point }

fn placement(doorway: Doorway) -> Text {
  "{geometry.door_point(doorway).translation()} rotate({if doorway.leads_down { 90 } else { 0 }})"
}

// A door's letter hangs beside it, out of the way of those who walk through.
fn tag_point(doorway: Doorway) -> Point {
  door = geometry.door_point(doorway)
  if doorway.leads_down {
    Point { ..door, x: door.x + 50.0 }
  } else {
    Point { ..door, y: door.y - 50.0 }
  }
}

// A door has two leaves, so one that's on two interlocks can show both colors.
fn leaf_colors(door: Door) -> (Text, Text) {
  first = door.interlocks.first() else return ("unwired", "unwired")
  (first.name, (door.interlocks.last() else first).name)
}

// A door's leaves and its letter. A third color goes where the leaves meet, and below the letter.
pub view Leaves(doorway: Doorway, door: Door) {
  (first_color, second_color) = leaf_colors(door)

  <g transform={placement(doorway)}>
    <rect class="reach" x="-40" y="-72" width="80" height="118" rx="16"/>
    <rect class="leaf upper wired-{first_color}" x="-8" y="-24" width="16" height="24" rx="2"/>
    <rect class="leaf lower wired-{second_color}" x="-8" y="0" width="16" height="24" rx="2"/>
    if door.interlocks is [_, middle, _] {
      <path class="leaf upper wired-{middle.name}" d="M -8 -9 V 0 H 8 V -9"/>
      <path class="leaf lower wired-{middle.name}" d="M -8 9 V 0 H 8 V 9"/>
    }
  </g>
  <g class="tag" transform={tag_point(doorway).translation()}>
    <circle r="16"/>
    <path class="wired-{first_color}" d="M 0 16 A 16 16 0 0 1 0 -16"/>
    <path class="wired-{second_color}" d="M 0 -16 A 16 16 0 0 1 0 16"/>
    if door.interlocks is [_, middle, _] {
      <path class="wired-{middle.name}" d="M 14.8 6 A 16 16 0 0 1 -14.8 6"/>
    }
    <text y="6">{doorway.name()}</text>
  </g>
}

// Each half of a tunnel has the air and the dust of the room that it opens on.
pub view Tunnel(doorway: Doorway, has_air: [Bool], is_dusty: [Bool]) {
  <g class="tunnel" transform={placement(doorway)}>
    <rect class="hull" x="-25" y="-27" width="50" height="54"/>
    for (x, room) in [(-33, doorway.first_room), (0, doorway.second_room)] key x {
      <rect
        class="sill"
        class.airless={not has_air[room]}
        class.dusty={is_dusty[room]}
        x={x}
        y="-19"
        width="33.5"
        height="38"
      />
    }
  </g>
}

pub view Hatch(index: Size, doorway: Doorway) {
  live door = play.station.base.doors[index]
  live is_open = play.station.state.open[index]
  live rooms =
    "{play.shift.room_name(doorway.first_room)} to {play.shift.room_name(doorway.second_room)}"

  <g
    class="door"
    class.open={@is_open}
    class.refused={play.is_refused(index)}
    class.hinted={play.event is :hinted(hinted, _) and hinted == index}
    role="button"
    tabindex="0"
    aria-label="Door {play.shift.door_name(index)}"
    aria-description={@rooms}
    aria-pressed={@is_open}
    aria-disabled={play.game.is_over()}
    on.click={play.press(index)}
    on.keydown.enter.prevent={if not event.repeat { play.press(index) }}
    on.keydown.space.prevent={if not event.repeat { play.press(index) }}
    on.pointerenter={play.eye(index)}
    on.pointerleave={play.eye(none)}
    on.focus={play.eye(index)}
    on.blur={play.eye(none)}
  >
    <Leaves doorway={doorway} door={@door}/>
    if play.would_slam(index) {
      <g class="will-slam" transform={geometry.door_point(doorway).translation()}>
        <rect x="-36" y="-11" width="72" height="22" rx="11"/>
        <text y="4.5">"will slam"</text>
      </g>
    }
  </g>
}

// Draws a wire from the door that's being looked at to each of its partners.
pub view Wires(from: Size) {
  all_doors = play.station.base.doors
  start = tag_point(play.plan.doorways[from])

  for i, doorway in play.plan.doorways key i {
    lock =
      all_doors[i].interlocks.first_where(it => all_doors[from].interlocks.has(it)) else continue
    if i == from { continue }
    end = tag_point(doorway)
    <g class="wire wired-{lock.name}" data-to={doorway.letter}>
      <path class="casing" d={arc(start, end)}/>
      <path d={arc(start, end)}/>
    </g>
  }
}

// A gentle curve, which bows to the left of its direction.
fn arc(from: Point, to: Point) -> Text {
  bend_x = (from.x + to.x) / 2.0 + (to.y - from.y) * 0.18
  bend_y = (from.y + to.y) / 2.0 - (to.x - from.x) * 0.18
  "M {from.x} {from.y} Q {bend_x.round()} {bend_y.round()} {to.x} {to.y}"
}
