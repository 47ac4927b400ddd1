// Page tests of the list of made shifts.
import test_tabs { css, open_tab, role }
import ./helpers {
  FakeSpeaker, address_of, all_saved, heading, listed, press_doors, save_warning, type_keys,
  visit_made, wait_for_check,
}
import ./made/faults { dusted, opened, tiny_with }
import ./made/link { tiny_link }
import ./shifts/campaign { shifts }
import ./shifts/samples { tiny }
import ./shifts/shift { Shift }
import ./sound { Speaker }

with test_tabs, Speaker = FakeSpeaker {}

const loose = Shift { ..tiny, title: "Loose", interlocks: ["ab"] }

fn key_for(shift: Shift) -> Text { pick.name_of(Design.of(shift).puzzle) }

test "an entry keeps its best score, which is no numbered shift's" {
  tab = open_tab("/")
  expect listed(tab) == []
  visit_made(tab, shifts[0])
  for (letters, count) in [("b", 0), ("bcad", 2), ("cad", 3), ("bbbcad", 3)] {
    tab.press("r")
    press_doors(tab, letters)
    expect listed(tab) == ["First Light {count}"]
  }

  visit_made(tab, shifts[0])
  expect listed(tab) == ["First Light 3"] and tab.stored(:local, "scores") is none
}

test "what players have saved is still found" {
  tab = open_tab("/")
  name = "made/UQAASEQAS4gAR1UA.AAAEAQAEAQAF.S1EAR1EA"
  tab.store(:local, name, `{"title":"Tiny","fewest_changes":4}`)
  tab.store(:local, "game/{name}", `{"doors":[0]}`)
  expect listed(tab) == ["Tiny 2"]
  for label in ["My shifts", "Play Tiny"] { tab.click(label) }
  expect heading(tab) == ["Tiny", "1", "3"] and tab.count(css("dialog")) == 0
}

test "removing the shift in hand asks first, deletes its stars and its game, and leaves it" {
  tab = open_tab(address_of(tiny))
  type_keys(tab, "acbra")
  before = all_saved(tab)
  for label in ["My shifts", "Remove Tiny", "Cancel"] { tab.click(label) }
  expect all_saved(tab) == before
  for label in ["Remove Tiny", "Remove", "Close"] { tab.click(label) }
  for _ in 0..2 {
    expect heading(tab)[0] == "First Light" and tab.stored_keys(:local) == ["last-played"]
    tab.reload()
  }

  visit_made(tab, tiny)
  expect heading(tab) == ["Tiny", "0", "3"] and listed(tab) == ["Tiny 0"]
}

test "a damaged entry says why, can't be played, can be removed, and harms no other" {
  good = `{"title":"Edited","fewest_changes":3}`
  cases: List<(Text, Text, Text)> = [
    (
      pick.name_of(tiny_with([opened(0), opened(1)]).puzzle),
      good,
      "Doors A and B are both open on amber.",
    ),
    (pick.name_of(tiny_with([dusted(0)]).puzzle), good, "This shift can't be won."),
    ("made/nonsense", good, "It can't be read as a shift."),
    (key_for(loose), `{"title":`, "It can't be read as a shift."),
  ]
  (name, text, reason) = cases[each(0..cases.size)]
  tab = open_tab(address_of(tiny))
  press_doors(tab, "acb")
  tab.store(:local, name, text)
  tab.store(:local, "last-played", json.quote(name))
  tab.reload()
  expect heading(tab)[0] == "First Light" and listed(tab)[1] == "Tiny 3"
  tab.click("My shifts")
  expect tab.texts(css(".entries small")) == [reason, "Par 3. 4 rooms, 3 doors, 2 people."]
  expect tab.count(css(".entries .earned")) == 3

  // Remove is its only button.
  tab.click(css(".entries li:first-child button"))
  for label in ["Remove", "Close"] { tab.click(label) }
  expect listed(tab) == ["Tiny 3"]
}

test "a score that's under par counts as none, and the next win replaces it" {
  tab = open_tab(address_of(tiny))
  tab.store(:local, key_for(tiny), `{"title":"Tiny","fewest_changes":2,"par":2}`)
  tab.reload()
  expect listed(tab) == ["Tiny 0"] and heading(tab)[2] == "3"
  press_doors(tab, "abcc")
  expect listed(tab) == ["Tiny 2"]
}

test "a score that isn't a whole number counts as none, and its entry can still be played" {
  tab = open_tab(address_of(tiny))
  tab.store(:local, key_for(tiny), `{"title":"Tiny","fewest_changes":"x"}`)
  tab.reload()
  expect listed(tab) == ["Tiny 0"] and heading(tab)[0] == "Tiny"
  press_doors(tab, "abcc")
  expect listed(tab) == ["Tiny 2"]
}

test "tabs keep each other's entries, titles and better scores" {
  (one, other) = (open_tab(address_of(tiny)), open_tab(address_of(loose)))
  third = open_tab(address_of(Shift { ..tiny, title: "Small" }))
  for tab in [one, other, third] { press_doors(tab, "a") }
  press_doors(third, "cb")
  for tab in [other, one] { press_doors(tab, "bcc") }
  for tab in [one, other, third] { expect listed(tab) == ["Loose 3", "Small 3"] }
}

test "a tab goes on with a shift that another has removed, and lists it again with no stars" {
  (one, other) = (open_tab(address_of(tiny)), open_tab("/"))
  press_doors(other, "acb")
  press_doors(one, "a")
  for label in ["My shifts", "Remove Tiny", "Remove", "Close"] { other.click(label) }
  expect listed(one) == [] and heading(one) == ["Tiny", "1", "3"]
  press_doors(one, "b")
  expect listed(other) == ["Tiny 0"]
}

test "if the browser can't save, the player is told, and the tab keeps the entry and its game" {
  tab = open_tab("/")
  tab.set_storage_full(true)
  visit_made(tab, tiny)
  type_keys(tab, "acbra")
  expect tab.texts(role(:alert)) == [save_warning]
  tab.click("Shift 2")
  expect listed(tab) == ["Tiny 3"]
  for label in ["My shifts", "Play Tiny"] { tab.click(label) }
  expect heading(tab) == ["Tiny", "1", "3"]
}

test "a win that Redo brings back lists a shift that another tab has removed, with its stars" {
  one = open_tab("/#{tiny_link}")
  press_doors(one, "acb")
  one.click("Undo")
  other = open_tab("/")
  for label in ["My shifts", "Remove Tiny", "Remove", "Close"] { other.click(label) }
  expect listed(other) == []
  one.click("Redo")
  expect listed(other) == ["Tiny 3"]
  one.reload()
  expect listed(one) == ["Tiny 3"]
}

test "entries are in the order of their titles, whatever the case, and say what they contain" {
  tab = open_tab("/")
  links: List<Text> = [
    "/#shift=Y2hlcnJ5.UQAASEQAS4gAR1UA.AAAEAQAEAQAF.S1EAR1EA.end",
    "/#shift=QmFuYW5h.UQAASEQAS4gAR1UA.AAAEAQAEAQAF.R1EAS1EA.end",
    "/#shift=YXBwbGU.UQAASEQAS4gAR1UA.AAAEAQAEAQAF.S1EA.end",
  ]
  for address in links {
    tab.visit(address)
    wait_for_check(tab)
  }

  expect listed(tab) == ["apple 0", "Banana 0", "cherry 0"]
  tab.click("My shifts")
  expect tab.texts(css(".entries small")) == [
    "Par 2. 4 rooms, 3 doors, 1 person.",
    "Par 3. 4 rooms, 3 doors, 2 people.",
    "Par 3. 4 rooms, 3 doors, 2 people.",
  ]
}
