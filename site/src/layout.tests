// Page tests that nothing is out of reach in a small window.
import test_tabs { BoundingBox, BrowserTab, css, open_blank_tab, open_tab, wait }
import ./helpers {
  FakeSpeaker, changes, duties, holds, open_window, result_stars, too_wide, type_keys, visit_made,
  win_with_finale,
}
import ./shifts/campaign { shifts, solutions }
import ./shifts/places { Person, Place }
import ./shifts/plan
import ./shifts/samples { sprawl }
import ./shifts/shift { Hand, Shift }
import ./sound { Speaker }

with test_tabs, Speaker = FakeSpeaker {}

test "with a mouse in a narrow window, the last shift is in sight" {
  tab = open_tab("/")
  tab.resize(500, 900)
  last = tab.bounding_box("Shift 13")
  expect last.x + last.width <= 500.0
}

test "the rules aren't cut off on a small phone" {
  tab = open_tab("/")
  tab.resize(320, 568)
  tab.click("How to play")
  expect not tab.overflows_horizontally(css("dialog"))
}

test "in a window of any width, only a finger ever has to scroll sideways, and only the shifts" {
  set_time_limit(120s)
  has_touch = each(false, true)
  tab = open_blank_tab()
  if has_touch { tab.add_touch_screen() }
  tab.set_reduced_motion(true)
  tab.visit("/")
  for (width, height) in [(320, 568), (500, 900), (568, 320), (820, 1100), (1090, 700)] {
    tab.resize(width, height)
    expected: List<Text> = if has_touch and width < 650 { ["nav"] } else { [] }
    for index in [0, 6, 11] {
      tab.click("Shift {index + 1}")
      expect too_wide(tab) == expected
      type_keys(tab, solutions[index])
      expect tab.is_visible(css(".result")) and too_wide(tab) == expected
    }

    tab.click("How to play")
    expect too_wide(tab) == expected
    tab.click("Got it")
  }
}

// The doors that bring up each shift's longest message, from a search of all its positions.
const wordiest: List<Text> = [
  "cad", "acbed", "aebcdef", "badfbec", "cfgabec", "deadfdgbc", "acefd", "aehgbihc", "da", "fea",
  "aebcd", "cefbdcegha", "bcedacb",
]

fn check_all_in_sight(tab: BrowserTab, room_count: Int) {
  window = BoundingBox { x: 0.0, y: 0.0, width: 844.0, height: 390.0 }
  (stage, rooms) = (tab.bounding_box(css(".stage")), tab.bounding_boxes(css(".room .trim")))
  expect holds(window, stage) and rooms.size == room_count
  expect rooms.all(room => holds(stage, room) and room.height > 55.0)
  parts = tab.bounding_boxes(css(".message > *, .controls button"))
  expect parts.size == 6 and parts.all(part => holds(window, part))
  expect tab.bounding_box(css(".top")).y == 0.0
}

test "on a phone on its side, the whole map, the message and the controls show together" {
  set_time_limit(120s)
  tab = open_window(844, 390, each(false, true))
  for i, shift in shifts {
    tab.click("Shift {i + 1}")
    check_all_in_sight(tab, shift.plan.rooms.size)
    type_keys(tab, wordiest[i])
    check_all_in_sight(tab, shift.plan.rooms.size)
  }

  type_keys(tab, "rfcdb")
  expect tab.is_visible("Door B refused: Ravi, Ume and Nadia have no suits.")
  check_all_in_sight(tab, 8)
}

// These are among the longest messages of 20,000 random games, with each of their changes taken
// out.
test "a phone on its side still shows everything when taking a change out leaves many doors out" {
  set_time_limit(120s)
  tab = open_window(844, 390, each(false, true))
  cases: List<(Int, Text, Text)> = [
    (10, "fbffdgcaacfhacdgah", "change 2, door B"),
    (12, "abfcgegdagfhfedfgdhe", "change 1, door A"),
    (13, "fgcaddcffagacgadgggg", "change 1, door F"),
  ]
  for (number, letters, change) in cases {
    tab.click("Shift {number}")
    type_keys(tab, letters)
    tab.click("Take out {change}")
    expect tab.has_text(css(".message"), "which came after the end.")
    check_all_in_sight(tab, shifts[number - 1].plan.rooms.size)
  }
}

test "a full list of changes fits any window, and moves neither the map nor the controls" {
  set_time_limit(120s)
  (width, height) = each((320, 568), (390, 700), (844, 390), (1366, 768))
  tab = open_window(width, height, false)
  tab.press("b")
  before = tab.bounding_boxes(css(".stage, .controls"))
  type_keys(tab, "b".repeat(24))
  expect tab.bounding_boxes(css(".stage, .controls")) == before and too_wide(tab) == []
  for place in [25, 5] { tab.click("Take out change {place}, door B") }
  expect changes(tab) == "23"
}

test "at 390 by 700, the four controls show whole at every shift's start" {
  set_time_limit(120s)
  tab = open_window(390, 700, each(false, true))
  window = BoundingBox { x: 0.0, y: 0.0, width: 390.0, height: 700.0 }
  for number in 1..=shifts.size {
    tab.click("Shift {number}")
    parts = tab.bounding_boxes(css(".top, .controls button"))
    expect parts.size == 5 and parts.all(part => holds(window, part))
  }
}

// A name has to be inside a room, and clear of its furniture, its words and every other name. The
// box round 9-pixel letters is 10 high.
fn check_names(tab: BrowserTab) {
  if tab.count(css(".walker text")) == 0 { return }
  (names, floors) = (tab.bounding_boxes(css(".walker text")), tab.bounding_boxes(css(".vacuum")))
  things = tab.bounding_boxes(css(".fixtures > *, .sign, .airless .condition, .dusty .condition"))
  for i, name in names {
    expect name.height >= 10.0 and floors.any(floor => holds(floor, name))
    expect not (things + names[..i]).any(other => name.overlaps(other))
  }
}

test "on an upright phone the names are large, and clear of the furniture and of each other" {
  set_time_limit(120s)
  index = each(0..shifts.size)
  tab = open_window(390, 700, true)
  tab.click("Shift {index + 1}")
  expect tab.count(css(".walker text")) == shifts[index].crew.size
  check_names(tab)
  for letter in solutions[index].chars {
    tab.press("{letter}")
    check_names(tab)
  }
}

test "a phone leaves out the names only in a room that's too crowded, and a wide screen never" {
  tab = open_window(390, 700, true)
  tab.click("Shift 13")
  type_keys(tab, "bcdef")
  expect duties(tab).count(it => it.starts_with("Waiting: Hub")) == 4
  expect tab.count(css(".walker text")) == 5
  check_names(tab)

  // The other three are in the Medbay, which is half the size of the Hub.
  tab.click("Shift 12")
  type_keys(tab, "gc")
  expect tab.texts(css(".walker text")) == ["Oona", "Ume"]
  tab.resize(1366, 768)
  wait(1s)
  expect tab.count(css(".walker text")) == 5
}

fn check_card(tab: BrowserTab, width: Int, height: Int) {
  window = BoundingBox { x: 0.0, y: 0.0, width: F64(width), height: F64(height) }
  card = tab.bounding_box(css(".result"))
  expect holds(window, card)
  expect tab.bounding_boxes(css(".result > *")).all(part => holds(card, part))
  for part in tab.bounding_boxes(css(".room .trim, .message, .controls")) {
    expect holds(window, part) and not card.overlaps(part)
  }
}

test "on a laptop, or a phone on its side, the result covers no room in any shift" {
  set_time_limit(120s)
  (width, height) = each((1366, 768), (844, 390))
  tab = open_window(width, height, width == 844)
  type_keys(tab, "cad")
  expect result_stars(tab) == 3 and tab.count(css(".room")) == 5
  expect tab.is_visible("Play again") and tab.is_visible("Next shift")
  check_card(tab, width, height)
  for index in 1..shifts.size {
    win_with_finale(tab, index)
    check_card(tab, width, height)
  }
}

test "on an upright phone the result can be put away, and the next win brings it back" {
  tab = open_window(390, 700, true)
  type_keys(tab, "cad")
  tab.tap("Put the result away")
  expect tab.count(css(".result")) == 0 and tab.texts(css("h2")) == ["First Light"]
  expect tab.texts(css(".score dd")) == ["3", "3"] and tab.count(css(".tick")) == 2
  type_keys(tab, "rcad")
  expect tab.is_visible("Next shift")
}

test "the largest made shift, with the widest title, fits a phone either way up" {
  set_time_limit(120s)
  tab = open_window(390, 700, each(false, true))
  visit_made(tab, Shift {
    ..sprawl,
    title: "W".repeat(30),
    interlocks: ["abcdefghi", "ab", "ac"],
    crew: [Hand { person: :botanist, starts_in: :medbay }],
  })

  window = BoundingBox { x: 0.0, y: 0.0, width: 390.0, height: 700.0 }
  expect tab.bounding_boxes(css(".top, .controls button")).all(part => holds(window, part))
  expect too_wide(tab).all(kind => kind == "nav")
  tab.resize(844, 390)
  check_all_in_sight(tab, 10)
  expect too_wide(tab).all(kind => kind == "nav")
}

// These are the rooms that keep some furniture on a phone.
test "the names are clear in a made room of any shape, however many are in it" {
  set_time_limit(120s)
  place = each(Place.greenhouse, Place.air_plant, Place.breach)
  tab = open_window(390, 700, true)
  people: List<Person> = [:cook, :chemist, :doctor, :astronomer, :operator]
  drawings: List<Text> = [
    "# a K b L c M\n            d\n+       R e O",
    "#   # a K b L\n            c\n+   R d O e M",
    "#   #   #   +\na\nK b L c M d O\n            e\n            R",
    "#   #   #   #\na\nK b L c M d O\n            e\n+           R",
    "# a K b L c M\n            d\n#   +   R e O",
    "# a K b L c M\n            d\n#   +   R e O\n\n#",
    "#   # a K b L\n            c\n#   #   O d M\n        e\n+       R",
    "#   # a K b L\n            c\n#   #   O d M\n        e\n#   #   R   +",
    "#   #   # a K\n            b\n#   #   #   L\n            c\n+   R d O e M",
  ]
  for drawing in drawings {
    other = if place == :greenhouse { "H" } else { "G" }
    floor = plan.read(drawing.replace("#", place.letter).replace("+", other))
    for count in 1..=people.size {
      crew = people[..count].map(person => Hand { person, starts_in: place, has_suit: true })
      visit_made(tab, Shift { ..sprawl, plan: floor, open: "bcde", crew })
      expect tab.count(css(".walker")) == count
      check_names(tab)
    }
  }
}

test "the editor, My shifts and a shared link fit a window of any width" {
  set_time_limit(120s)
  (width, height) = each((320, 568), (568, 320), (820, 1100), (1090, 700))
  tab = open_window(width, height, false)
  visit_made(tab, Shift { ..shifts[0], title: "W".repeat(30) })
  labels: List<Text> = [
    "My shifts", "Close", "Make a shift", "Copy current shift", "Row 1, column 1", "Edit the Hub",
    "Edit door A", "Share",
  ]
  for label in labels {
    tab.click(label)
    expect too_wide(tab) == []
  }
}

test "the map goes beside the panel, and is turned, at just the sizes that the layouts have" {
  cases: List<(Int, Int, Bool, Bool)> = [
    (559, 400, false, false),
    (560, 400, true, false),
    (800, 801, false, true),
    (801, 802, true, false),
  ]
  (width, height, is_beside, is_turned) = cases[each(0..cases.size)]
  tab = open_window(width, height, false)
  (stage, panel) = (tab.bounding_box(css(".stage")), tab.bounding_box(css(".briefing")))
  expect stage.x == if is_beside { panel.width } else { 0.0 }
  expect stage.x + stage.width == tab.bounding_box(css("html")).width
  expect tab.attribute(css(".map"), "viewBox")
    == if is_turned { "0 0 464 832" } else { "0 0 928 416" }
}

test "the map has less furniture in a window that's at most 480 wide or high" {
  (width, height, bunks) = each((480, 900, 0), (900, 480, 0), (481, 900, 2), (900, 481, 2))
  tab = open_window(width, height, false)
  expect tab.count(css(".at-quarters .fixtures .body")) == bunks
}
