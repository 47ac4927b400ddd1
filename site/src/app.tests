import test_tabs { css, open_blank_tab, open_tab, wait }
import ./helpers { FakeSpeaker, changes, duties, message, open_doors, position, press_doors }

with test_tabs, Speaker = FakeSpeaker {}

test "opening a door slams its partner, and pressing it again shuts it" {
  tab = open_tab("/")
  tab.click("Door C")
  expect tab.texts(css(".door.open")) == ["C"]
  tab.press_in("Door A", "enter")
  expect tab.texts(css(".door.open")) == ["A"]
  tab.press_in("Door A", "space")
  expect tab.count(css(".door.open")) == 0
}

test "pointing at a door shows its partners, and which of them it would slam" {
  tab = open_tab("/")
  tab.click("Door C")
  expect tab.count(css(".wire")) == 3 and tab.count(css(".will-slam")) == 0
  tab.hover("Door A")
  expect tab.count(css(".will-slam")) == 1
  expect tab.count(css("[aria-label='Door C'] .will-slam")) == 1
}

// In the first shift, the middle of the Quarters is at (116, 312), the Hub's is at (464, 312), the
// Lab's is at (348, 104) and the Galley's is at (812, 312).
const cook = "[data-person=cook]"
const chemist = "[data-person=chemist]"

test "the crew wait side by side at a shut door, and get a tick at their posts" {
  tab = open_tab("/")
  expect position(tab, cook) == (91, 312) and position(tab, chemist) == (141, 312)
  press_doors(tab, "c")
  expect position(tab, cook) == (439, 312) and position(tab, chemist) == (489, 312)
  expect tab.count(css(".tick")) == 0
  press_doors(tab, "a")
  expect position(tab, cook) == (464, 312) and position(tab, chemist) == (348, 104)
  expect tab.texts(css(".walker:has(.tick)")) == ["Nadia"]
}

test "a walk takes time, and one that's interrupted still ends in the right place" {
  tab = open_tab("/")
  tab.click("Door C")
  wait(700ms)
  expect 141 < position(tab, cook).0 < 400
  press_doors(tab, "d")
  expect position(tab, cook) == (812, 312) and position(tab, chemist) == (464, 312)
  expect tab.count(css(".walking")) == 0
}

test "with reduced motion, the crew are there at once" {
  tab = open_blank_tab()
  tab.set_reduced_motion(true)
  tab.visit("/")
  tab.click("Door C")
  expect position(tab, cook) == (439, 312)
}

test "the message bar says what each change did" {
  tab = open_tab("/")
  press_doors(tab, "ca")
  expect message(tab) == ["Door A opened, and slammed C.", "Nadia walked to the Lab."]
}

test "the panel keeps the score, and follows the crew, the greenhouse and the interlock" {
  tab = open_tab("/")
  expect tab.texts(css(".duties b"))
    == ["Tomás to the Galley", "Nadia to the Lab", "Protect the greenhouse"]
  expect duties(tab) == ["Waiting: Quarters", "Waiting: Quarters", "Sealed and clean"]
  press_doors(tab, "ca")
  tab.click("Switch B, amber")
  expect tab.texts(css(".score dd")) == ["3", "3"]
  expect duties(tab) == ["Waiting: Hub", "At work", "Clean, but not sealed"]
  expect tab.texts(css(".duties .done b")) == ["Nadia to the Lab"]
  expect tab.texts(css(".switches [aria-pressed=true]")) == ["B"]
}

test "Undo and Redo move the doors, the crew and the score together" {
  tab = open_tab("/")
  expect tab.is_disabled("Undo") and tab.is_disabled("Redo") and tab.is_disabled("Restart")
  press_doors(tab, "ca")
  tab.click("Undo")
  expect open_doors(tab) == ["C"] and changes(tab) == "1"
  expect position(tab, chemist) == (489, 312)
  expect message(tab) == ["Undone.", "At work: 0 of 2."]
  tab.click("Redo")
  wait(4s)
  expect open_doors(tab) == ["A"] and changes(tab) == "2"
  expect position(tab, chemist) == (348, 104)
}

test "Undo in the middle of a walk puts the walker back for good" {
  tab = open_tab("/")
  tab.click("Door C")
  wait(600ms)
  tab.click("Undo")
  wait(4s)
  expect position(tab, cook) == (91, 312)
}

test "a new change after Undo leaves nothing to redo, and a restart can be undone" {
  tab = open_tab("/")
  press_doors(tab, "ca")
  tab.click("Undo")
  press_doors(tab, "d")
  expect tab.is_disabled("Redo")
  tab.click("Restart")
  expect changes(tab) == "0" and tab.count(css(".door.open")) == 0
  tab.click("Undo")
  expect changes(tab) == "2" and position(tab, cook) == (812, 312)
}

test "the keyboard presses doors and takes changes back, and a held key counts once" {
  tab = open_tab("/")
  tab.key_down("c")
  tab.key_repeat("c")
  tab.key_up("c")
  tab.press("k")
  expect open_doors(tab) == ["C"] and changes(tab) == "1"
  tab.press("z")
  expect changes(tab) == "0"
  tab.press("y")
  expect changes(tab) == "1"
  tab.press("r")
  expect changes(tab) == "0"
}

test "on an upright phone the map is turned, and everything fits and can be tapped" {
  tab = open_blank_tab()
  tab.add_touch_screen()
  tab.resize(390, 800)
  tab.visit("/")
  tab.tap("Door C")
  wait(4s)
  expect position(tab, cook) == (308, 416)
  expect not tab.overflows_horizontally(css("html"))
  tab.resize(1200, 800)
  wait(1s)
  expect position(tab, cook) == (439, 312)
}

test "while the rules are open, the keys leave the doors alone" {
  tab = open_tab("/")
  tab.click("How to play")
  expect tab.count(css(".rules li")) == 6
  tab.press("c")
  tab.click("Got it")
  expect tab.count(css("dialog")) == 0 and changes(tab) == "0"
  tab.press("c")
  expect changes(tab) == "1"
}

test "holding Enter on a door works it once" {
  tab = open_tab("/")
  tab.focus("Door C")
  tab.key_down("enter")
  tab.key_repeat("enter")
  tab.key_up("enter")
  expect changes(tab) == "1"
}

test "nothing that's pressed at random breaks the page" {
  set_time_limit(120s)
  tab = open_tab("/")
  tab.set_frame_rate(4)
  tab.click("Shift {each(1, 6, 13)}")
  tab.run_random_steps(50)
}

test "a tick waits for its owner to arrive" {
  tab = open_tab("/")
  press_doors(tab, "c")
  tab.press("a")
  wait(500ms)
  expect tab.count(css(".tick")) == 0
  wait(2s)
  expect tab.count(css(".tick")) == 1
}

test "the score changes color only once it's over par" {
  tab = open_tab("/")
  press_doors(tab, "bbb")
  expect tab.count(css(".score .over")) == 0
  press_doors(tab, "b")
  expect tab.count(css(".score .over")) == 1
}

test "wires don't follow the player to a shift that lacks their door" {
  tab = open_tab("/")
  tab.click("Shift 8")
  tab.hover("Door I")
  expect tab.count(css(".wire")) == 2
  tab.press_in("Shift 1", "enter")
  expect tab.count(css(".door")) == 4 and tab.count(css(".wire")) == 0
}
