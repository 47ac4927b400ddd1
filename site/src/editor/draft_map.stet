// The draft, drawn as the game would draw it, but on the whole grid and never turned.
import ../made/faults { Fault }
import ../made/puzzle
import ../map/doorways
import ../map/geometry
import ../map/people
import ../map/rooms
import ../map/stage { Stage }
import ../map/surface
import ../map/trail
import ../rules/crew { Member }
import ./draft
import ./spot_buttons { SpotButton }

// These only say where people stand, since their posts may be missing.
live standing = draft.puzzle.crew.map(hand => {
  room = draft.plan.find(hand.starts_in)
  Member { room, post: room }
})

pub view DraftMap() {
  live has_air = draft.puzzle.sites.map(site => not site.is_empty)
  live is_dusty = draft.puzzle.sites.map(site => site.is_dusty)

  <Stage
    label="Map of the draft"
    seed={surface.made_seed}
    columns={puzzle.columns}
    rows={puzzle.rows}
  >
    for site in draft.puzzle.sites key site.room.place {
      <rooms.Module
        room={site.room}
        has_air={not site.is_empty}
        is_dusty={site.is_dusty}
        is_post={draft.puzzle.crew.any(hand => hand.person.post == site.room.place)}
      />
    }
    for i, doorway in draft.plan.doorways key i {
      <doorways.Tunnel doorway={doorway} has_air={@has_air} is_dusty={@is_dusty}/>
    }
    for spot in draft.all_spots key spot.id() { <SpotButton spot={spot}/> }
    if draft.verdict is :faulty(found) {
      for i, fault in found key i { <Marks fault={fault}/> }
    }
    for i, hand in draft.puzzle.crew key hand.person {
      <people.Token
        person={hand.person}
        has_suit={hand.has_suit}
        point={trail.spot(draft.plan, @standing, i)}
        is_in_vacuum={not @has_air[@standing[i].room]}
        shows_name={trail.shows_names(draft.plan, @standing, @standing[i].room)}
      />
    }
  </Stage>
}

view Marks(fault: Fault) {
  match fault {
    :no_post(member) => <PersonMark member={member}/>
    :exposed(members) => for member in members { <PersonMark member={member}/> }
    :already_won => for member in 0..@standing.size { <PersonMark member={member}/> }
    :clash(_, doors) => for door in doors { <DoorMark door={door}/> }
    :about_to_enter(_, entered) => for room in entered { <RoomMark room={room}/> }
    :already_lost(room, _) => <RoomMark room={room}/>
    :no_title | :long_title | :no_greenhouse | :no_crew => {}
  }
}

view PersonMark(member: Size) {
  <circle
    class="fault"
    data-on={draft.puzzle.crew[member].person.called}
    r="33"
    transform={trail.spot(draft.plan, @standing, member).translation()}
  />
}

view DoorMark(door: Size) {
  doorway = draft.plan.doorways[door]

  <circle
    class="fault"
    data-on={doorway.name()}
    r="33"
    transform={geometry.door_point(doorway).translation()}
  />
}

view RoomMark(room: Size) {
  frame = geometry.room_frame(draft.plan.rooms[room])

  <rect
    class="fault"
    data-on={draft.plan.rooms[room].place.title}
    x={frame.x - 7.0}
    y={frame.y - 7.0}
    width={frame.width + 14.0}
    height={frame.height + 14.0}
    rx="29"
  />
}
