// The panel beside the map: what this shift is about, and how it's going.
import icons { Icon }
import ../play
import ../rules/doors { Interlock }
import ../shifts/campaign { shifts }
import ./change_list { ChangeList }
import ./portrait { Portrait }

pub view Briefing() {
  <section class="briefing">
    <p class="eyebrow">
      match play.current {
        :numbered(index) => "Shift {index + 1} of {shifts.size}"
        :made(_) => "A made shift"
      }
    </p>
    <h2>{play.shift.title}</h2>
    <p class="brief">{play.shift.brief}</p>
    <dl class="score">
      <div class.over={play.game.changes > play.shift.par}>
        <dt>"Changes"</dt><dd>{play.game.changes}</dd>
      </div>
      <div><dt>"Par"</dt><dd>{play.shift.par}</dd></div>
    </dl>
  </section>
}

pub view Readouts() {
  locks = Interlock.all.filter(lock => play.station.base.doors.any(it => it.interlocks.has(lock)))

  <aside class="readouts">
    <section>
      <h3>"To do"</h3>
      <ul class="duties">
        for i in 0..play.shift.crew.size { <Duty index={i}/> }
        <CropDuty/>
      </ul>
    </section>
    <section>
      <h3>"Interlocks"</h3>
      for lock in locks { <Switches lock={lock}/> }
      if locks.is_empty() { <small class="muted">"No door is on one."</small> }
    </section>
    <ChangeList/>
  </aside>
}

view Duty(index: Size) {
  person = play.shift.crew[index].person
  member = play.station.state.crew[index]

  <li class.done={member.is_at_post()}>
    <Portrait person={person} has_suit={member.has_suit}>
      if member.is_at_post() { "At work" } else { "Waiting: {play.shift.room_name(member.room)}" }
      if member.has_suit { ", in a suit" }
    </Portrait>
    <Icon class="mark" name={if member.is_at_post() { icons.circle_check } else { icons.circle }}/>
  </li>
}

view CropDuty() {
  is_lost = play.station.status() is :spoiled(_, _)
  is_safe = not is_lost and play.station.is_sealed()

  <li class.done={is_safe} class.failed={is_lost}>
    <Icon class="portrait crop" name={icons.sprout}/>
    <div>
      <b>"Protect the greenhouse"</b>
      <small>
        if is_lost {
          "The crop is lost"
        } else if is_safe {
          "Sealed and clean"
        } else {
          "Clean, but not sealed"
        }
      </small>
    </div>
    <Icon
      class="mark"
      name={
        if is_lost { icons.circle_x } else if is_safe { icons.circle_check } else { icons.circle }
      }
    />
  </li>
}

// One interlock's doors. Its name is spelled out, for anyone who can't tell the colors apart.
view Switches(lock: Interlock) {
  <div class="switches wired-{lock.name}" role="group" aria-label="{lock.name} interlock">
    <span>{lock.name}</span>
    for i, door in play.station.base.doors if door.interlocks.has(lock) key i {
      <button
        class="plain"
        aria-label="Switch {play.shift.door_name(i)}, {lock.name}"
        aria-pressed={play.station.state.open[i]}
        aria-disabled={play.game.is_over()}
        on.click={play.press(i)}
        on.pointerenter={play.eye(i)}
        on.pointerleave={play.eye(none)}
        on.focus={play.eye(i)}
        on.blur={play.eye(none)}
      >
        {play.shift.door_name(i)}
      </button>
    }
  </div>
}
