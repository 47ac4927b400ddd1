import ./events { replay }
import ./shifts/campaign { shifts }

fn heard(number: Int, letters: Str) -> List<Cue> {
  (event, station) = replay(shifts[number - 1], letters)
  of(event, station)
}

expect heard(1, "") == []
expect heard(1, "c") == [:slide]
expect heard(1, "cc") == [:slam]
expect heard(3, "dcb") == [:slide, :slam, :wilt]
expect heard(4, "c") == [:alarm]
expect heard(5, "ab") == [:slide, :slam, :fill]
expect heard(13, "bd") == [:slide, :drain]
