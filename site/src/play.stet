// The shift that's being played, and all that the player can do to it.
import ./events { Event }
import ./kept_games
import ./last_played
import ./motion
import ./my_shifts
import ./pick { Pick }
import ./progress
import ./rules/solver
import ./screen
import ./session { Session }
import ./shifts/campaign { shifts }

var session = pick_up(:numbered(last_played.shift_index()))
pub var event = arrival(@session)

// Counts the events, so that the map plays its animations afresh even for one that's repeated.
pub var event_count = 0

// The door that the pointer or the focus is on, whose wiring is shown.
pub var eyed_door: Size? = none

pub live current = @session.turn.pick
pub live shift = @current.shift()
pub live game = @session.turn.game
pub live station = @game.station
pub live aftermath = @event.aftermath(@station)
pub live has_won = @game.is_won()
pub live can_undo = @session.can_undo()
pub live can_redo = @session.can_redo()

live trimmed = @shift.plan.trimmed()

// The floor plan as it's drawn. An upright window turns one that's wide.
pub live plan = if screen.is_upright and @trimmed.columns() > @trimmed.rows() {
  @trimmed.turned()
} else {
  @trimmed
}

// The shift after this one. After the last, it's the first that hasn't been completed, if any.
pub live next_shift = match @current {
  :numbered(index) if index + 1 < shifts.size => some(index + 1)
  :numbered(_) => shifts.find_where(other => progress.best_of(other) is none)
  :made(_) => none
}

fn pick_up(pick: Pick) -> Session { Session.resume(pick, kept_games.way_of(pick)) }

// A game that's picked up isn't acted out again.
fn arrival(fresh: Session) -> Event {
  if fresh.turn.cause is :changed(last) { :resumed(last) } else { :began }
}

// Saves the game, and its score if it's won. This is only called when the game changes, so that
// looking at a shift never replaces what another tab has done there.
fn keep_game() {
  turn = @session.turn
  if turn.game.is_won() { progress.record(turn.pick, turn.game) }
  kept_games.keep(turn.pick, turn.game)

  // Another tab may have removed its entry, without which this game could never be deleted.
  if @current is :made(made) { my_shifts.keep_listed(made) }
}

pub fn go_to(pick: Pick) {
  // Asking to play a made shift again shouldn't only show how it ended.
  if pick == @current and not (pick is :made(_) and @has_won) { return }
  @session = pick_up(pick)
  @eyed_door = none
  announce(arrival(@session))
}

pub fn press(door: Size) {
  outcome = @session.press(door) else return
  match outcome {
    :refused(exposure) => announce(:refused(door, exposure))
    :made(_) => finish_turn()
  }
}

pub fn take_out(at: Size) {
  @session.take_out(at)
  finish_turn()
}

fn finish_turn() {
  keep_game()
  announce(@session.turn.cause)
}

pub fn start_over() {
  if not @session.start_over() { return }
  keep_game()
  announce(:began)
}

pub fn step_back() {
  if not @session.undo() { return }
  keep_game()

  // Undoing a restart can bring back a game that's over, which needs its ending told again.
  announce(if @game.is_over() { @session.turn.cause } else { :undone })
}

pub fn step_forward() {
  if @session.redo() { finish_turn() }
}

pub fn ask_for_hint() {
  if not @game.is_over() and @event != :thinking { announce(:thinking) }
}

// Any other event ends the search, so a hint never arrives for a position that has been left.
task find_hint {
  run while @event == :thinking
  restart on @event_count

  var search = solver.Search(@station)
  loop {
    match search.think() {
      :thinking => await sleep(1ms)
      :answered(:solved(way)) => return announce(:hinted(way[0], way.size))
      :answered(:hopeless) => return announce(:stuck)
      :gave_up => return announce(:gave_up)
    }
  }
}

fn announce(take news: Event) {
  @event = news
  @event_count += 1
  motion.act_out()
}

pub fn eye(door: Size?) { @eyed_door = door }

// Whether this door's refusal is being shown.
pub fn is_refused(door: Size) -> Bool {
  @aftermath.setback is some(:refusal(refused, _)) and refused == door
}

// Whether pressing the door that's being looked at would slam this one. A press that would be
// refused slams nothing.
pub fn would_slam(door: Size) -> Bool {
  eyed = @eyed_door else return false
  if door == eyed or not @station.state.open[door] or @game.is_over() { return false }
  @station.switch(eyed) is :made(change) and not change.station.state.open[door]
}
