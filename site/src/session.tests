test "Undo goes back a thousand changes, and no further" {
  var session = Session(0), undone_count = 0
  for _ in 0..1001 { expect session.press(1) is some(:made(_)) }
  while session.undo() { undone_count += 1 }
  expect undone_count == 1000 and session.turn.game.changes == 1
}
