// The panel that edits whatever is chosen on the map, and the crew.
import icons { Icon }
import ../made/edits { Edit, Wall }
import ../made/puzzle { Gap, Gate, Site, most_crew, most_doors }
import ../map/symbols
import ../panels/portrait { Portrait }
import ../rules/doors { Interlock }
import ../shifts/places { Person, Place }
import ../shifts/shift { Hand }
import ./draft

pub view Inspector() {
  <aside class="readouts inspector">
    <section
      id="inspector"
      aria-label="What's chosen"
      tabindex="-1"
      on.keydown.escape={draft.focus_map()}
    >
      match draft.chosen {
        some(:free(column, row)) => <Palette column={column} row={row}/>
        some(:room(place)) => if draft.puzzle.find(place) is some(room) {
          <RoomTools site={draft.puzzle.sites[room]}/>
        }
        some(:gap(gap)) => <DoorTools gap={gap}/>
        none => <p>
          "Choose a free cell to put a room there, a room to change it or add people, or a + between two rooms for a door."
        </p>
      }
      <small class="key-list">"Arrows move on the map, Enter chooses, and Escape goes back."</small>
    </section>
    <section>
      <h3>"Crew: {draft.puzzle.crew.size} of {most_crew}"</h3>
      <ul class="duties" tabindex="-1">
        for hand in draft.puzzle.crew key hand.person { <CrewRow hand={hand}/> }
      </ul>
    </section>
  </aside>
}

// This is dimmed if its edit would break a limit. It isn't disabled, which would lose the focus.
view EditButton(change: Edit, children: view(), ...button) {
  <button
    aria-disabled={edits.apply(draft.puzzle, change) is none}
    on.click={draft.make(change)}
    ...
  >
    children()
  </button>
}

view Palette(column: Int, row: Int) {
  <h3>"Put a room here"</h3>
  <div class="choices">
    for place in Place.all.sorted_by(it => it.title) if draft.puzzle.find(place) is none {
      <EditButton
        change={:put_room(edits.new_site(place, column, row))}
        aria-label="Add the {place.title}"
      >
        <Icon name={symbols.icon_of(place)}/>{place.title}
      </EditButton>
    }
  </div>
}

view RoomTools(site: Site) {
  place = site.room.place

  <h3>{place.title}</h3>
  <div class="row">
    <label>
      <input
        type="checkbox"
        checked={site.is_dusty}
        disabled={place.role == :outdoors}
        on.change={draft.make(:put_room(Site { ..site, is_dusty: checked }))}
      />
      "Dusty"
    </label>
    <label>
      <input
        type="checkbox"
        checked={site.is_empty}
        disabled={place.role.leaks()}
        on.change={draft.make(:put_room(Site { ..site, is_empty: checked }))}
      />
      "Empty of air"
    </label>
  </div>
  <div class="choices" role="group" aria-label="Who starts here">
    <small>"Who starts here"</small>
    for person in Person.all { <Starter person={person} place={place}/> }
  </div>
  <Walls site={site} verb="Grow" cells={1}/>
  <Walls site={site} verb="Shrink" cells={-1}/>
  <EditButton change={:remove_room(place)}>
    <Icon name={icons.trash_2}/>"Remove the room"
  </EditButton>
}

// Someone who's moved from another room keeps their suit, and their place in the list.
view Starter(person: Person, place: Place) {
  hand = draft.puzzle.crew.first_where(it => it.person == person)
  is_here = hand?.starts_in == place
  moved = Hand { person, starts_in: place, has_suit: hand?.has_suit == true }

  <EditButton
    change={if is_here { :remove_person(person) } else { :put_person(moved) }}
    aria-pressed={is_here}
    aria-description="Works in the {person.post.title}"
  >
    <Icon class="at-{person.post.name}" name={symbols.icon_of(person.post)}/>{person.called}
  </EditButton>
}

table arrow(wall: Wall, is_outward: Bool) -> icons.Drawing {
  :left   | true  => icons.arrow_left_from_line
  :top    | true  => icons.arrow_up_from_line
  :bottom | true  => icons.arrow_down_from_line
  :right  | true  => icons.arrow_right_from_line
  :left   | false => icons.arrow_right_to_line
  :top    | false => icons.arrow_down_to_line
  :bottom | false => icons.arrow_up_to_line
  :right  | false => icons.arrow_left_to_line
}

view Walls(site: Site, verb: Str, cells: Int) {
  <div class="walls">
    <small>{verb}</small>
    for wall in Wall.all {
      <EditButton
        change={edits.move_wall(site, wall, cells)}
        aria-label="{verb} at the {wall.name}"
      >
        <Icon name={arrow(wall, cells > 0)}/>
      </EditButton>
    }
  </div>
}

view DoorTools(gap: Gap) {
  if draft.door_in(gap) is some(door) {
    gate = draft.puzzle.gates[door]
    <h3>"Door {draft.plan.doorways[door].name()}: {draft.rooms_beside(gap)}"</h3>
    <label>
      <input
        type="checkbox"
        checked={gate.is_open}
        on.change={draft.make(:put_door(Gate { ..gate, is_open: checked }))}
      />
      "Starts open"
    </label>
    <div class="row" role="group" aria-label="Interlocks">
      for lock in Interlock.all {
        <label class="lock wired-{lock.name}">
          <input
            type="checkbox"
            checked={gate.is_on[Int(lock)]}
            on.change={draft.make(edits.rewire(gate, lock, checked))}
          />
          {lock.name}
        </label>
      }
    </div>
    <EditButton change={:remove_door(gap)}>
      <Icon name={icons.trash_2}/>"Remove the door"
    </EditButton>
  } else {
    <h3>{draft.rooms_beside(gap)}</h3>
    <p role="status">
      if draft.puzzle.gates.size == most_doors {
        "A shift can't have more than {most_doors} doors."
      } else if not draft.has_space_for_door(gap) {
        "These two rooms already have a door."
      } else {
        "There's no door here."
      }
    </p>
  }
}

view CrewRow(hand: Hand) {
  person = hand.person

  <li>
    <Portrait person={person} has_suit={hand.has_suit}>"Starts: {hand.starts_in.title}"</Portrait>
    <label>
      <input
        type="checkbox"
        aria-label="Suit for {person.called}"
        checked={hand.has_suit}
        on.change={draft.make(:put_person(Hand { ..hand, has_suit: checked }))}
      />
      "Suit"
    </label>
    <EditButton change={:remove_person(person)} aria-label="Remove {person.called}">
      <Icon name={icons.x}/>
    </EditButton>
  </li>
}
