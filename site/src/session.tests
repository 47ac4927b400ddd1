import ./made/check { judged }
import ./made/puzzle { Design }
import ./shifts/campaign { shifts }
import ./shifts/samples { tiny }

test "Undo goes back a thousand changes, and no further" {
  var session = Session(:numbered(0)), undone_count = 0
  for _ in 0..1001 { expect session.press(1) is some(:made(_)) }
  while session.undo() { undone_count += 1 }
  expect undone_count == 1000 and session.turn.game.changes == 1
}

test "a long game comes back with its true count, and a thousand changes to undo" {
  var session = Session.resume(:numbered(0), List<Size>.filled(1200, 1)), undone_count = 0
  expect session.turn.game.changes == 1200 and not session.can_redo()
  while session.undo() { undone_count += 1 }
  expect undone_count == 1000 and session.turn.game.changes == 200
}

test "a lost game comes back lost, and can be undone" {
  var session = Session.resume(:numbered(2), [3, 2, 1])
  expect session.turn.game.station.status() is :spoiled(_, _)
  expect session.undo() and session.turn.game.way == [3, 2]
}

test "a way that wins, or that the rules couldn't have produced, gives a fresh start" {
  cases: List<(Size, List<Size>)> = [
    (0, [2, 4]),        // There's no such door.
    (3, [0, 2]),        // The second change is refused.
    (2, [3, 2, 1, 0]),  // It goes on after a loss.
    (0, [2, 0, 3]),     // It wins.
    (0, [2, 0, 3, 1]),  // It goes on after a win.
  ]
  for (index, way) in cases {
    session = Session.resume(:numbered(index), way)
    expect session.turn.game.station == shifts[index].start() and session.turn.game.changes == 0
    expect not session.can_undo()
  }
}

test "a made shift's game is picked up and won like any other" {
  :fit(made) = judged(Design.of(tiny)) else panic("Tiny failed the check")
  var session = Session.resume(:made(made), [0, 2])
  expect session.press(1) is some(:made(_)) and session.turn.game.is_won()
}

// The session after these doors have been pressed in this shift, and one change has been taken out.
// Shifts and changes are both numbered from 1.
pub fn taken_out(number: Int, letters: Str, place: Int) -> Session {
  var session = Session(:numbered(number - 1))
  for letter in letters.bytes { expect session.press(Int(letter - 'a')) is some(:made(_)) }
  session.take_out(place - 1)
  session
}

fn left(number: Int, letters: Str, place: Int) -> Text {
  way = taken_out(number, letters, place).turn.game.way
  way.map(door => shifts[number - 1].plan.doorways[door].letter).join("")
}

expect left(1, "c", 1) == ""
expect left(1, "bcad", 1) == "cad" and left(1, "bcad", 3) == "bcd" and left(1, "bcad", 4) == "bca"

// Without F, C is refused, and E is still pressed.
expect left(13, "fce", 1) == "e"

// The shift is now lost, or won, before the last doors.
expect left(7, "beffd", 2) == "bf"
expect left(2, "cabedadbedc", 8) == "cabedade"

test "taking a change out is one step, even if doors were left out, and leaves nothing to redo" {
  var session = Session.resume(:numbered(12), [5, 2, 4, 4])
  expect session.undo()
  before = copy session.turn
  session.take_out(0)
  after = copy session.turn
  expect after.game.changes == 1 and not session.can_redo()
  expect session.undo() and session.turn == before
  expect session.redo() and session.turn == after
}

test "a change can be taken out of a game that's longer than Undo goes back" {
  var session = Session.resume(:numbered(0), [2] + List<Size>.filled(1200, 1))
  session.take_out(0)
  expect session.turn.game.way == List<Size>.filled(1200, 1)
  expect session.turn.game.station == shifts[0].start()
}
