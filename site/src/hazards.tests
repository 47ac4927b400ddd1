// Page tests of what the map shows of air, dust and danger.
import test_tabs { css, wait }
import ./helpers {
  FakeSpeaker, changes, drawn_path, duties, message, open_doors, open_shift, position, press_doors,
  rooms,
}
import ./sound { Speaker }

with test_tabs, Speaker = FakeSpeaker {}

test "dust is drawn in just the rooms that it reaches, and Undo takes it away" {
  tab = open_shift(3)
  expect rooms(tab, "dusty") == ["Stores"]
  press_doors(tab, "cd")
  expect rooms(tab, "dusty") == ["Hub", "Stores", "Corridor"]
  expect tab.count(css(".gust.of-dust")) == 2
  tab.click("Undo")
  expect rooms(tab, "dusty") == ["Stores"]
}

test "empty rooms are drawn until the air plant fills them" {
  tab = open_shift(5)
  expect rooms(tab, "airless") == ["Medbay", "Observatory"]
  expect tab.texts(css(".airless .condition")).map(it => it.lower_ascii()) == ["no air", "no air"]
  press_doors(tab, "ab")
  expect rooms(tab, "airless") == []
}

test "a refusal draws the path from the vacuum to the person, and changes nothing" {
  tab = open_shift(4)
  press_doors(tab, "c")

  // That's from the middle of the Landing Pad, through door C, to Ume on the left of the Airlock.
  expect drawn_path(tab) == "812,208 756,104 636,104 555,104"
  expect position(tab, "[data-person=botanist]") == (555, 104)
  expect tab.texts(css(".door.refused .tag")) == ["C"] and tab.count(css(".door.open")) == 0
  expect changes(tab) == "0" and tab.is_disabled("Undo")
  expect rooms(tab, "airless") == ["Landing Pad"]
  press_doors(tab, "b")
  expect tab.count(css(".danger-path")) == 0 and tab.count(css(".door.refused")) == 0
}

test "a refusal names and rings everyone that it protects, in the order of the To do list" {
  (number, letters, count, rings, words) = each(
    (4, "c", "0", 2, "Door C refused: Ume and Ravi have no suits."),
    (5, "fe", "1", 3, "Door E refused: Wen, Oona and Ume have no suits."),
    (13, "fcdb", "3", 3, "Door B refused: Ravi, Ume and Nadia have no suits."),
  )
  tab = open_shift(number)
  press_doors(tab, letters)
  expect tab.texts(css(".message strong")) == [words] and changes(tab) == count
  expect tab.count(css(".target")) == rings and tab.count(css(".danger-path .casing")) == 1
}

test "a door's wires are hidden while its refusal shows, and no other door's are" {
  tab = open_shift(4)
  tab.click(each("Door C", "Switch C, amber"))
  expect tab.count(css(".wire")) == 0
  tab.hover("Door B")
  expect tab.count(css(".wire")) == 3 and tab.count(css(".danger-path")) == 1
  tab.hover("Door C")
  expect tab.count(css(".wire")) == 0
  tab.press("b")
  expect tab.count(css(".wire")) == 3
}

test "a refusal's path goes through every room on the way" {
  tab = open_shift(12)
  press_doors(tab, "cefbe")
  expect message(tab) == [
    "Door E refused: Tomás has no suit.",
    "Vacuum would spread Breach → Medbay → Hub. Nothing has changed.",
  ]
  expect drawn_path(tab) == "348,104 404,104 524,104 580,148 580,268 580,312"
}

test "a lost crop shows how it happened, and no door moves until it's undone" {
  tab = open_shift(3)
  press_doors(tab, "dcb")
  expect drawn_path(tab) == "348,104 404,104 524,104 580,104"
  expect tab.texts(css(".duties .failed small")) == ["The crop is lost"]
  tab.press("a")
  expect changes(tab) == "3"

  // Undoing a restart brings back the loss, and not a board that's silently locked.
  tab.click("Restart")
  tab.click("Undo")
  expect tab.texts(css(".message strong")) == ["The crop is lost."]
  tab.click("Undo")
  press_doors(tab, "a")
  expect open_doors(tab) == ["A", "D"]
}

test "a suit goes on partway through the walk, and comes off with Undo" {
  tab = open_shift(6)
  suit = css("[data-person=electrician] .suited")
  press_doors(tab, "ead")
  tab.click("Door G")
  wait(400ms)
  expect tab.count(suit) == 0
  wait(3s)
  expect tab.count(suit) == 1
  expect duties(tab)[0] == "Waiting: Airlock, in a suit"
  tab.click("Undo")
  expect tab.count(suit) == 0
}

test "a door on two interlocks shows both, and has a wire to each partner" {
  tab = open_shift(7)
  expect tab.texts(css(".door:has(.leaf.wired-amber) .tag")) == ["A", "B", "D", "E"]
  expect tab.texts(css(".door:has(.leaf.wired-cyan) .tag")) == ["B", "C"]
  expect tab.texts(css(".switches.wired-pink button")) == ["E", "F"]
  tab.hover("Door B")
  expect tab.count(css(".wire.wired-amber")) == 3 and tab.count(css(".wire")) == 4
  expect tab.count(css(".wire.wired-cyan[data-to=c]")) == 1
}

test "a door that would be refused doesn't threaten to slam its partner" {
  tab = open_shift(4)
  press_doors(tab, "a")
  tab.hover("Door B")
  expect tab.count(css(".will-slam")) == 1
  tab.hover("Door C")
  expect tab.count(css(".will-slam")) == 0
}

test "posts, rooms' signs and the two halves of a tunnel each show their own state" {
  tab = open_shift(9)
  expect rooms(tab, "post") == ["Galley", "Medbay", "Greenhouse"]
  expect tab.texts(css(".airless .condition")).map(it => it.lower_ascii()) == ["no air, dusty"]

  // Only door A's tunnel has a half in vacuum, and that's the left one, on the Landing Pad's side.
  expect tab.attribute(css(".sill.airless.dusty"), "x") == "-33"
}
