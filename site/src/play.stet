// The shift that's being played, and all that the player can do to it.
import ./events { Event, Report }
import ./map/trail { Trail }
import ./rules/doors
import ./rules/game { Game }
import ./shifts/campaign { shifts }

pub var shift_index = 0
pub var game = Game(shifts[0].start())
pub var event = Event.began

// Counts the events, so that the map plays its animations afresh even for one that's repeated.
pub var event_count = 0

// A change takes effect at once, and the map then acts it out. This is how far that has got.
pub var seconds = 0.0

// The door that the pointer or the focus is on, whose wiring is shown.
pub var eyed_door: Size? = none

pub live shift = shifts[@shift_index]
pub live station = @game.station

pub live trails = match @event {
  :changed(report) => List.filled_by(
    report.walks.size,
    i => Trail(@shift.plan, report.before.crew, @station.state.crew, i, report.walks[i]),
  )
  else => List<Trail>()
}

live ends_at = @trails.map(walk => walk.ends_at()).max() else 0.0

pub fn is_on_the_way(member: Size) -> Bool {
  walk = @trails.get(member) else return false
  walk.points.size > 2 and @seconds < walk.ends_at()
}

pub fn press(door: Size) {
  before = copy @game.station.state
  outcome = @game.switch(door) else return
  @event = match outcome {
    :made(change) => :changed(Report { door, before, walks: change.walks })
    :refused(exposure) => :refused(door, exposure)
  }

  @event_count += 1
  act_out()
}

action act_out() {
  restart if running

  @seconds = 0.0
  if not Window.matches_media("(prefers-reduced-motion: reduce)") {
    first_frame = await Window.next_frame()
    while @seconds < @ends_at {
      @seconds = (await Window.next_frame() - first_frame) / 1000.0
    }
  }

  @seconds = @ends_at + 1.0
}

pub fn eye(door: Size?) { @eyed_door = door }

// Whether pressing the door that's being looked at would slam this one.
pub fn would_slam(door: Size) -> Bool {
  eyed = @eyed_door else return false
  open = @station.state.open
  door != eyed and open[door] and not doors.switched(@station.base.doors, open, eyed)[door]
}
