// Page tests that put JSON of every kind where scores should be.
import json
import random
import test_tabs { open_blank_tab }
import ./helpers { FakeSpeaker, listed, press_doors, saved_scores, stars_for }
import ./made/puzzle { Design }
import ./pick
import ./shifts/campaign { shifts }
import ./shifts/samples { tiny }
import ./sound { Speaker }

with test_tabs, Speaker = FakeSpeaker {}

// None of these is a score, and some are hard for a reader of JSON.
const damage: List<Text> = [
  "null", "true", `"x"`, `"13"`, `""`, `"\ud800"`, `"\u0000"`, "13.5", "135e-1", "-1", "1e999",
  "-1e999", "9".repeat(40), "[]", "[13]", `{}`, `{"a":1,"a":2}`, "[".repeat(300) + "]".repeat(300),
]

// These are the ways to write a whole number.
const endings: List<Text> = ["", ".0", "e0"]

fn check_scores(damaged: Str, seed: u64) {
  var rng = random.new(seed), members = List<Text>(), expected = List<Int>()
  for shift in shifts {
    stars = rng.below(4)
    whole = "{shift.par + [0, 3, 1, 0][stars]}{endings[rng.below(endings.size)]}"
    members.push("\"{shift.title}\":{if stars == 0 { damaged } else { whole }}")
    expected.push(stars)
  }

  // This belongs to no shift, and is there twice.
  for _ in 0..2 { members.push("\"Gone\":{damaged}") }
  rng.shuffle(edit members)
  tab = open_blank_tab()
  tab.store(:local, "scores", saved_scores(members.join(",")))
  entry = "\{\"fewest_changes\":{damaged},\"title\":\"Tiny\"}"
  tab.store(:local, pick.name_of(Design.of(tiny).puzzle), entry)
  tab.visit("/")
  expect List.filled_by(shifts.size, i => stars_for(tab, i + 1)) == expected
  expect listed(tab) == ["Tiny 0"]
  press_doors(tab, "cad")
  tab.reload()
  expected[0] = 3
  expect List.filled_by(shifts.size, i => stars_for(tab, i + 1)) == expected
}

test "each shift has the stars of its own score, before and after a win, whichever are damaged" {
  at = each(0..damage.size)
  check_scores(damage[at], u64(at))
}

test "the same goes for any JSON that isn't a number" (sample: json.Sample, seed: u64) {
  set_time_limit(120s)
  value = if sample is :int(_) | :float(_) { json.Sample.list([sample]) } else { sample }
  check_scores(value.tree().json(), seed)
}
