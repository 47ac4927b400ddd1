// The buttons on the editor's map.
import ../made/puzzle { Gap }
import ../map/doorways
import ../map/geometry { Frame, Point }
import ./draft
import ./spots { Spot }

live doors = draft.puzzle.bare_shift().base().doors

pub view SpotButton(spot: Spot) {
  <g
    id="spot-{spot.id()}"
    class="spot"
    role="button"
    tabindex="0"
    aria-label={label(spot)}
    aria-pressed={draft.chosen == spot}
    on.click={draft.choose(spot)}
    on.keydown={hear(event, spot)}
  >
    match spot {
      :free(column, row) => {
        frame = geometry.cells_frame(column, row, column, row)
        <rect
          class="vacant"
          x={frame.x}
          y={frame.y}
          width={frame.width}
          height={frame.height}
          rx="22"
        />
        <Plus at={frame.center()}/>
        <Reach frame={frame}/>
      }
      :room(place) => if draft.puzzle.find(place) is some(room) {
        <Reach frame={geometry.room_frame(draft.plan.rooms[room])}/>
      }
      :gap(gap) => <DoorOrGap gap={gap}/>
    }
  </g>
}

view DoorOrGap(gap: Gap) {
  if draft.door_in(gap) is some(door) {
    <g class="door" class.open={draft.puzzle.gates[door].is_open}>
      <doorways.Leaves doorway={draft.plan.doorways[door]} door={@doors[door]}/>
    </g>
  } else {
    middle = geometry.gap_point(gap.column, gap.row, gap.leads_down)
    <g class.full={not draft.has_space_for_door(gap)}>
      <circle class="vacant" cx={middle.x} cy={middle.y} r="21"/>
      <Plus at={middle}/>
    </g>
    <circle class="reach" cx={middle.x} cy={middle.y} r="42"/>
  }
}

view Reach(frame: Frame) {
  <rect class="reach" x={frame.x} y={frame.y} width={frame.width} height={frame.height} rx="22"/>
}

view Plus(at: Point) {
  <path class="plus" transform={at.translation()} d="M -10 0 H 10 M 0 -10 V 10"/>
}

fn label(spot: Spot) -> Text {
  match spot {
    :free(column, row) => "Row {row + 1}, column {column + 1}"
    :room(place) => "Edit the {place.title}"
    :gap(gap) => match draft.door_in(gap) {
      some(door) => "Edit door {draft.plan.doorways[door].name()}"
      none => "Add a door: {draft.rooms_beside(gap)}"
    }
  }
}

fn hear(event: KeyEvent, spot: Spot) {
  match event.key {
    "Enter" | " " => draft.choose(spot)
    "ArrowLeft" => move_focus(spot, -1, 0)
    "ArrowRight" => move_focus(spot, 1, 0)
    "ArrowUp" => move_focus(spot, 0, -1)
    "ArrowDown" => move_focus(spot, 0, 1)
    else => return
  }

  event.prevent_default()
}

fn move_focus(from: Spot, across: Int, down: Int) {
  if spots.next(draft.puzzle, from, across, down) is some(to) { Window.focus("spot-{to.id()}") }
}
