import ../shifts/campaign { shifts }

test "a refused change costs nothing" {
  var game = Game(shifts[3].start())
  expect game.switch(2) is some(:refused(_))
  expect game.changes == 0
}

test "a game that's won takes no more changes" {
  var game = Game(shifts[0].start())
  for door in [2, 0, 3] { expect game.switch(door) is some(:made(_)) }
  expect game.switch(1) is none
  expect game.changes == 3 and game.station.status() == :complete
}
