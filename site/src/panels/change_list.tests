// Page tests of taking a change out.
import test_tabs { BrowserTab, css, open_blank_tab, open_tab, wait }
import ../helpers {
  FakeSpeaker, changes, drawn_path, duties, listed, message, open_doors, open_shift, position,
  press_doors, result_stars, rooms, stars_for, tab_to, type_keys, wait_for_check, your_changes,
}
import ../sound { Speaker }

with test_tabs, Speaker = FakeSpeaker {}

test "a wasted change comes out of a win, and Undo costs no stars" {
  tab = open_tab("/")
  expect tab.texts(css(".readouts h3")) == ["To do", "Interlocks", "Your changes"]
  press_doors(tab, "bcad")
  expect result_stars(tab) == 2 and your_changes(tab) == "B C A D"
  tab.click("Take out change 1, door B")
  expect your_changes(tab) == "C A D" and changes(tab) == "3" and result_stars(tab) == 3
  tab.click("Undo")
  wait(4s)
  expect your_changes(tab) == "B C A D" and result_stars(tab) == 2 and stars_for(tab, 1) == 3
  tab.click("Redo")
  expect your_changes(tab) == "C A D" and result_stars(tab) == 3
  tab.reload()
  expect your_changes(tab) == "" and tab.is_visible("None yet.") and stars_for(tab, 1) == 3
}

test "changes come out by keyboard alone, down to an empty list, and Undo brings them back" {
  tab = open_tab("/")
  key = each("enter", "space")
  type_keys(tab, "ca")
  tab_to(tab, "Take out change 1, door C")
  tab.press(key)
  expect changes(tab) == "1" and open_doors(tab) == ["A"]
  expect duties(tab)[..2] == ["Waiting: Quarters", "Waiting: Quarters"]
  expect tab.is_focused("Take out change 1, door A")
  tab.press(key)
  expect changes(tab) == "0" and open_doors(tab) == [] and your_changes(tab) == ""
  expect tab.is_focused(css(".changes [role=group]"))
  for _ in 0..2 { tab.press("z") }
  expect your_changes(tab) == "C A" and duties(tab)[..2] == ["Waiting: Hub", "At work"]
}

test "a key that's held down takes out one change" {
  tab = open_tab("/")
  key = each("enter", "space")
  press_doors(tab, "bca")

  // Measuring moves the test to Chromium, since it's about what a real browser does with a key.
  expect tab.bounding_box("Door D").width > 0.0
  tab.focus("Take out change 1, door B")
  tab.key_down(key)
  for _ in 0..2 { tab.key_repeat(key) }
  tab.key_up(key)
  expect your_changes(tab) == "C A"
}

test "taking a change out leaves nothing to redo, and its result is the game that's kept" {
  tab = open_shift(2)
  press_doors(tab, "aecdb")
  tab.click("Undo")
  tab.click("Take out change 3, door C")
  expect message(tab)[0] == "Took out door C."
  for i in 0..2 {
    if i == 1 { tab.reload() }
    expect your_changes(tab) == "A E D"
      and tab.is_disabled("Redo")
      and open_doors(tab) == ["A", "D"]
    expect duties(tab)[..3] == ["Waiting: Corridor", "Waiting: Quarters", "At work"]
  }

  tab.click("Undo")
  expect your_changes(tab) == "A E"
}

test "taking a change out can save a crop that was lost" {
  tab = open_shift(3)
  press_doors(tab, "dcb")
  expect duties(tab)[3] == "The crop is lost" and tab.count(css(".danger-path")) == 1
  tab.click("Take out change 1, door D")
  expect duties(tab)[3] == "Clean, but not sealed" and tab.count(css(".danger-path")) == 0
  expect rooms(tab, "dusty") == ["Stores"] and open_doors(tab) == ["B", "C"] and changes(tab) == "2"
  press_doors(tab, "b")
  expect your_changes(tab) == "C B B"
}

test "taking a change out can lose the crop, whose path is drawn and named" {
  tab = open_shift(3)
  press_doors(tab, "cadb")
  tab.click("Take out change 2, door A")
  expect message(tab) == ["The crop is lost.", "Dust spread Hub → Greenhouse. Took out door A."]
  expect drawn_path(tab) == "348,104 404,104 524,104 580,104"
  expect your_changes(tab) == "C D B" and tab.count(css(".gust")) == 0
  tab.click("Undo")
  expect duties(tab)[3] == "Clean, but not sealed" and tab.count(css(".danger-path")) == 0
  expect rooms(tab, "dusty") == ["Stores", "Corridor"]
}

fn first_label(tab: BrowserTab) -> Text? {
  tab.attribute(css(".changes button:first-child"), "aria-label")
}

test "the last 20 changes are shown, by their places in the whole game" {
  tab = open_tab("/")
  for _ in 0..25 { tab.press("b") }
  expect tab.count(css(".changes button")) == 20 and first_label(tab) == "Take out change 6, door B"
  expect tab.is_visible("These are the last 20. Press one to take it out.")
  tab.click("Take out change 6, door B")
  expect changes(tab) == "24" and open_doors(tab) == []
  expect tab.count(css(".changes button")) == 20 and first_label(tab) == "Take out change 5, door B"
  tab.click("Restart")
  expect your_changes(tab) == ""
}

test "taking a change out by touch earns a made shift's stars, and no numbered shift's" {
  set_time_limit(120s)
  tab = open_blank_tab()
  tab.add_touch_screen()
  tab.resize(390, 700)
  tab.visit("/")
  tab.set_frame_rate(4)
  for label in ["Shift 4", "Make a shift", "Copy current shift"] { tab.tap(label) }
  wait(2s)
  tab.tap("Play")
  wait_for_check(tab)
  for letter in "ABADEFBC".chars { tab.tap("Door {letter}") }
  wait(4s)
  expect result_stars(tab) == 2
  tab.tap("Take out change 1, door A")
  expect changes(tab) == "7" and listed(tab) == ["Step Outside 3"]
  tab.tap("Shift 4")
  expect stars_for(tab, 4) == 0 and your_changes(tab) == ""
}

test "taking a needed change out of a win costs no stars" {
  tab = open_tab("/")
  press_doors(tab, "cad")
  tab.click("Take out change 2, door A")
  expect your_changes(tab) == "C D" and tab.count(css(".result")) == 0 and stars_for(tab, 1) == 3
  tab.reload()
  expect your_changes(tab) == "C D" and stars_for(tab, 1) == 3
}

test "no walk or door's sound is replayed, even by Redo, and a walk that's under way ends" {
  tab = open_tab("/")
  type_keys(tab, "bca")
  wait(500ms)
  expect tab.count(css(".walking")) == 1
  heard = Speaker.heard.size
  tab.click("Take out change 1, door B")
  if each(false, true) { type_keys(tab, "zy") }

  for _ in 0..3 {
    expect position(tab, "[data-person=chemist]") == (348, 104) and tab.count(css(".walking")) == 0
    wait(400ms)
  }

  expect Speaker.heard.size == heard
}

test "a win that comes of it is shown, though the last one's card was put away" {
  tab = open_tab("/")
  press_doors(tab, "bcad")
  for label in ["Put the result away", "Take out change 1, door B"] { tab.click(label) }
  expect result_stars(tab) == 3
  for label in ["Put the result away", "Undo"] { tab.click(label) }
  wait(4s)
  expect result_stars(tab) == 2
}

// The path, the rings and the door's mark.
fn refusal_drawn(tab: BrowserTab) -> (Text?, Int, List<Text>) {
  path = drawn_path(tab)
  (path, tab.count(css(".target")), tab.texts(css(".door.refused .tag")))
}

test "a last door that's now refused is left out, and drawn as if it had been pressed by hand" {
  tab = open_shift(4)
  press_doors(tab, "c")
  by_hand = refusal_drawn(tab)
  press_doors(tab, "bc")
  expect your_changes(tab) == "B C" and tab.count(css(".danger-path")) == 0
  tab.click("Take out change 1, door B")
  expect your_changes(tab) == "" and changes(tab) == "0" and open_doors(tab) == []
  expect refusal_drawn(tab) == by_hand and by_hand.1 == 2 and by_hand.2 == ["C"]
  tab.click("Undo")
  expect your_changes(tab) == "B C" and open_doors(tab) == ["C"]
}

test "the doors after one that's now refused are kept, and its path isn't drawn on their map" {
  tab = open_shift(13)
  press_doors(tab, "fce")
  tab.click("Take out change 1, door F")
  expect message(tab) == ["Took out door F.", "Left out door C, refused as Ume had no suit."]
  expect your_changes(tab) == "E" and tab.count(css(".danger-path, .door.refused")) == 0
  tab.reload()
  expect your_changes(tab) == "E" and changes(tab) == "1"
}

test "a win part of the way through is scored there, and Undo brings back the doors after it" {
  tab = open_shift(2)
  press_doors(tab, "cabedadbedc")
  tab.click("Take out change 8, door B")
  expect your_changes(tab) == "C A B E D A D E"
    and result_stars(tab) == 2
    and stars_for(tab, 2) == 2
  tab.click("Undo")
  expect your_changes(tab) == "C A B E D A D B E D C" and stars_for(tab, 2) == 2
}

test "a loss part of the way through has the path of the door that caused it" {
  tab = open_shift(7)
  press_doors(tab, "bf")
  by_hand = drawn_path(tab)
  tab.click("Restart")
  press_doors(tab, "beffd")
  tab.click("Take out change 2, door E")
  for i in 0..2 {
    if i == 1 { tab.reload() }
    expect your_changes(tab) == "B F" and message(tab)[0] == "The crop is lost."
    expect drawn_path(tab) == by_hand
  }
}

test "a refusal from taking a change out goes with Undo, comes back with Redo, and isn't kept" {
  tab = open_shift(4)
  press_doors(tab, "bc")
  for label in ["Take out change 1, door B", "Undo"] { tab.click(label) }
  expect message(tab)[0] == "Undone." and tab.count(css(".danger-path")) == 0
  tab.click("Redo")
  expect message(tab) == [
    "Took out door B.",
    "Left out door C, refused as Ume and Ravi had no suits. Vacuum would spread Landing Pad → Airlock.",
  ]
  expect refusal_drawn(tab) == (some("812,208 756,104 636,104 555,104"), 2, ["C"])
  tab.hover("Door C")
  expect tab.count(css(".wire")) == 0
  tab.reload()
  expect message(tab)[0] == "Press a door to open or shut it."
  expect tab.count(css(".danger-path")) == 0
}

test "a loss from taking a change out is told again when a Restart is undone, and is kept" {
  tab = open_shift(3)
  press_doors(tab, "cadb")
  for label in ["Take out change 2, door A", "Restart", "Undo"] { tab.click(label) }
  for ending in ["Took out door A.", "Your game was picked up where you left it."] {
    expect message(tab) == ["The crop is lost.", "Dust spread Hub → Greenhouse. {ending}"]
    expect drawn_path(tab) == "348,104 404,104 524,104 580,104" and tab.count(css(".gust")) == 0
    tab.reload()
  }
}
