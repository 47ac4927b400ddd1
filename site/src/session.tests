import ./made/check { judged }
import ./made/puzzle { Design }
import ./shifts/campaign { shifts }
import ./shifts/samples { tiny }

test "Undo goes back a thousand changes, and no further" {
  var session = Session(:numbered(0)), undone_count = 0
  for _ in 0..1001 { expect session.press(1) is some(:made(_)) }
  while session.undo() { undone_count += 1 }
  expect undone_count == 1000 and session.turn.game.changes == 1
}

test "a long game comes back with its true count, and a thousand changes to undo" {
  var session = Session.resume(:numbered(0), List<Size>.filled(1200, 1)), undone_count = 0
  expect session.turn.game.changes == 1200 and not session.can_redo()
  while session.undo() { undone_count += 1 }
  expect undone_count == 1000 and session.turn.game.changes == 200
}

test "a lost game comes back lost, and can be undone" {
  var session = Session.resume(:numbered(2), [3, 2, 1])
  expect session.turn.game.station.status() is :spoiled(_, _)
  expect session.undo() and session.turn.game.way == [3, 2]
}

test "a way that wins, or that the rules couldn't have produced, gives a fresh start" {
  cases: List<(Size, List<Size>)> = [
    (0, [2, 4]),        // There's no such door.
    (3, [0, 2]),        // The second change is refused.
    (2, [3, 2, 1, 0]),  // It goes on after a loss.
    (0, [2, 0, 3]),     // It wins.
    (0, [2, 0, 3, 1]),  // It goes on after a win.
  ]
  for (index, way) in cases {
    session = Session.resume(:numbered(index), way)
    expect session.turn.game.station == shifts[index].start() and session.turn.game.changes == 0
    expect not session.can_undo()
  }
}

test "a made shift's game is picked up and won like any other" {
  :fit(made) = judged(Design.of(tiny)) else panic("Tiny failed the check")
  var session = Session.resume(:made(made), [0, 2])
  expect session.press(1) is some(:made(_)) and session.turn.game.is_won()
}
