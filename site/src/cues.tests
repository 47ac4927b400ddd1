import ./events { replay }
import ./session { taken_out }
import ./shifts/campaign { shifts }

fn heard(number: Int, letters: Str) -> List<Cue> {
  (event, station) = replay(shifts[number - 1], letters)
  of(event, station)
}

expect heard(1, "") == []
expect heard(1, "c") == [:slide]
expect heard(1, "cc") == [:slam]
expect heard(3, "dcb") == [:slide, :slam, :wilt]
expect heard(4, "c") == [:alarm]
expect heard(5, "ab") == [:slide, :slam, :fill]
expect heard(13, "bd") == [:slide, :drain]

test "a lost game is picked up in silence" {
  (event, station) = replay(shifts[2], "dcb")
  :changed(report) = event else panic("the change was refused")
  expect of(:resumed(report), station) == []
}

fn heard_without(number: Int, letters: Str, place: Int) -> List<Cue> {
  turn = taken_out(number, letters, place).turn
  of(turn.cause, turn.game.station)
}

expect heard_without(1, "bca", 1) == []
expect heard_without(3, "cadb", 2) == [:wilt]
expect heard_without(4, "bc", 1) == [:alarm]
