// The shift in hand and its history. The page keeps one Session, and only this file can change what
// it holds, so the claims here cover every handler.
import extra/undo
import ./events { Event, Press, Removal, Report }
import ./pick { Pick }
import ./rules/game { Game }
import ./rules/station { Outcome }
import ./rules/ways

const most_undos = 1000

// A position, along with the event that led to it, so that Redo can act that out again.
pub type Turn { pub readonly pick: Pick, pub readonly game: Game, pub readonly cause: Event }
  // Whatever Undo brings back is a real game of the shift that's named.
  claim @game.start == @pick.shift().start()

pub type Session { pub readonly turn: Turn, history: undo.History<Turn> }
  claim @history.max_steps == most_undos

// A shift begins at its start, and brings no history from another.
pub fn Session.new(pick: Pick) -> Session {
  claim result.turn.pick == pick and is_at_start(result.turn)
  claim not result.can_undo() and not result.can_redo()

  Session {
    turn: Turn { pick, game: Game(pick.shift().start()), cause: :began },
    history: undo.History<Turn>.new(max_steps: most_undos),
  }
}

// Picks a game up by making its changes again, so that Undo can step back through them. It's a
// fresh start if the rules couldn't have produced them, or if they win.
pub fn Session.resume(pick: Pick, way: [Size]) -> Session {
  spec end = ways.played(pick.shift().start(), way)
  claim result.turn.pick == pick and not result.can_redo()
  claim if end is some(station) and station.status() != :complete {
    result.turn.game.way == way and result.turn.game.station == station
  } else {
    is_at_start(result.turn)
  }

  // Undo then takes back the last of its changes.
  claim if result.turn.game.changes > 0 {
    undone(result)?.game.way == way[..way.size - 1]
  } else {
    not result.can_undo()
  }

  // Whatever was kept, it never brings back a win.
  claim result.turn.game.changes == 0 or result.turn.game.station.status() != :complete

  var session = Session(pick)
  for at, door in way {
    invariant session.turn.pick == pick and session.turn.game.way == way[..at]
    invariant if at == 0 {
      not session.can_undo()
    } else {
      undone(session)?.game.way == way[..at - 1]
    }

    proof ways.beginning_plays(pick.shift().start(), way, at + 1)
    if door >= session.turn.game.station.base.doors.size { return Session(pick) }
    if session.press(door) is not some(:made(_)) { return Session(pick) }
  }

  if session.turn.game.is_won() { Session(pick) } else { session }
}

spec fn is_at_start(turn: Turn) -> Bool {
  turn.game.station == turn.game.start and turn.game.changes == 0 and turn.cause == :began
}

pub fn Session.can_undo(self) -> Bool { @history.can_undo() }

pub fn Session.can_redo(self) -> Bool { @history.can_redo() }

// Returns none once the game is over.
pub fn Session.press(edit self, door: Size) -> Outcome? {
  require door < @turn.game.station.base.doors.size
  spec before = old @turn.game
  claim (result is none) == before.is_over()
  claim if result is some(outcome) { outcome == before.station.switch(door) }

  // A change that's made costs one. Any other leaves even the history as it was.
  claim if result is some(:made(change)) {
    @turn.pick == old @turn.pick
      and @turn.game.station == change.station
      and @turn.game.changes == before.changes + 1
      and @turn.game.way == before.way + [door]
      and @turn.cause
        == :changed(Report { door, before: before.station.state, walks: change.walks })
      and is_one_step_on(old self, self)
  } else {
    identical(self, old self)
  }

  var game = copy @turn.game
  outcome = try game.switch(door)
  if outcome is :made(change) {
    report = Report { door, before: @turn.game.station.state, walks: change.walks }
    @advance(Turn { pick: @turn.pick, game, cause: :changed(report) })
  }

  outcome
}

// Starting over is a step like any other, so Undo takes it back.
pub fn Session.start_over(edit self) -> Bool {
  claim result == (old @turn.game.changes > 0)
  claim if result {
    @turn.pick == old @turn.pick and is_at_start(@turn) and is_one_step_on(old self, self)
  } else {
    identical(self, old self)
  }

  if @turn.game.changes == 0 { return false }
  @advance(Turn { pick: @turn.pick, game: Game(@turn.game.start), cause: :began })
  true
}

// Takes out the change at this place in the way, as one step.
pub fn Session.take_out(edit self, at: Size) {
  require at < @turn.game.way.size
  spec before = old @turn.game
  spec others = before.way[..at] + before.way[at + 1..]
  claim @turn.pick == old @turn.pick and @turn.game.way == ways.standing(before.start, others)
  claim is_one_step_on(old self, self)

  // It never adds to the count or touches an earlier change. If the rules allow all the later ones,
  // it drops none.
  claim at <= @turn.game.changes < before.changes and @turn.game.way[..at] == before.way[..at]
  claim if ways.played(before.start, others) is not none { @turn.game.way == others }

  // Its event has the right door, and as many left out as really were.
  claim @turn.cause is :took_out(removal)
    and removal.door == before.way[at]
    and removal.refused.size + removal.too_late.size == others.size - @turn.game.changes

  // It ends in a refusal only if that's what pressing the door would do now. If it ends in a
  // change, that's the last one that stands, so a loss is traced from the position just before it.
  claim @turn.cause is :took_out(removal) and is_last_press(@turn.game, removal.last)

  proof ways.beginning_plays(before.start, before.way, at)
  proof ways.beginning_stands(before.start, others, at)
  proof ways.way_stands(before.start, others)
  (game, removal) = without(@turn.game, at)
  @advance(Turn { pick: @turn.pick, game, cause: :took_out(removal) })
}

spec fn is_last_press(game: Game, press: Press?) -> Bool {
  match press {
    none => game.way.is_empty()
    some(:refused(door, exposure)) => not game.is_over()
      and door < game.station.base.doors.size
      and game.station.switch(door) == :refused(exposure)
    some(:made(report)) => game.way.last() == report.door
      and ways.played(game.start, game.way[..game.way.size - 1])?.state == report.before
  }
}

// Presses all the other doors again, from the start.
fn without(original: Game, at: Size) -> (Game, Removal) {
  require at < original.way.size

  var game = Game(original.start), removal = Removal { door: original.way[at] }
  others = original.way[..at] + original.way[at + 1..]
  for i, door in others {
    invariant game.start == original.start and game.way == ways.standing(game.start, others[..i])
    invariant removal.door == original.way[at] and is_last_press(game, removal.last)
    invariant removal.refused.size + removal.too_late.size + game.changes == i

    before = copy game.station.state
    match game.switch(door) {
      some(:made(change)) => removal.last = :made(Report { door, before, walks: change.walks })
      some(:refused(exposure)) => {
        removal.refused.push(door)
        removal.exposed.extend(exposure.members)
        removal.last = :refused(door, exposure)
      }
      none => removal.too_late.push(door)
    }
  }

  (game, removal)
}

fn Session.advance(edit self, take next: Turn) { @history.record(replace(edit @turn, next)) }

pub fn Session.undo(edit self) -> Bool {
  claim result == old @can_undo()
  claim if result { identical(undone(old self), @turn) }
  claim if result { identical(redone(self), old @turn) } else { identical(self, old self) }

  @history.undo(edit @turn)
}

pub fn Session.redo(edit self) -> Bool {
  claim result == old @can_redo()
  claim if result { identical(redone(old self), @turn) }
  claim if result { identical(undone(self), old @turn) } else { identical(self, old self) }

  @history.redo(edit @turn)
}

// Undo would bring back just what there was before, and there's nothing to redo.
spec fn is_one_step_on(before: Session, after: Session) -> Bool {
  identical(undone(after), before.turn) and not after.can_redo()
}

// What Undo would bring back, and below, what Redo would. Only the claims ask.
fn undone(session: Session) -> Turn? {
  var trial = copy session
  if trial.history.undo(edit trial.turn) { trial.turn } else { none }
}

fn redone(session: Session) -> Turn? {
  var trial = copy session
  if trial.history.redo(edit trial.turn) { trial.turn } else { none }
}
