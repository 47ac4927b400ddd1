// Page tests of what a made shift can have, and none of the 13 does.
import test_tabs { css, open_blank_tab, open_tab, wait }
import ./helpers {
  FakeSpeaker, address_of, duties, heading, message, position, press_doors, visit_made,
}
import ./shifts/plan
import ./shifts/samples { endless, tiny }
import ./shifts/shift { Hand, Shift }
import ./sound { Speaker }

with test_tabs, Speaker = FakeSpeaker {}

test "nobody walks until the first change, which may win" {
  tab = open_tab(address_of(Shift {
    ..tiny,
    plan: plan.read("Q a K b S   G"),
    interlocks: [],
    open: "a",
    crew: [Hand { person: :cook, starts_in: :quarters }],
  }))

  wait(4s)
  expect duties(tab)[0] == "Waiting: Quarters"
  expect tab.is_visible("No door is on one.")
  press_doors(tab, "b")
  expect tab.texts(css(".result p")) == ["That took 1 change, and it can't be done in fewer."]
}

test "someone who starts in the suit room is said to suit up, though they stay there" {
  tab = open_tab(address_of(Shift {
    ..tiny,
    plan: plan.read("S a H b K c G"),
    crew: [Hand { person: :cook, starts_in: :suit_room }],
  }))

  expect tab.count(css(".walker .suited")) == 0
  press_doors(tab, "b")
  expect message(tab)[1] == "Nobody moved. Tomás suited up."
  expect tab.count(css(".walker .suited")) == 1
}

test "a door on all three interlocks shows all three, and one that has no doors isn't listed" {
  tab = open_tab(address_of(Shift { ..tiny, interlocks: ["ab", "ac", "a"] }))
  for color in ["amber", "cyan", "pink"] {
    for part in [".leaf", ".tag path"] {
      expect tab.is_visible(css("[aria-label='Door A'] {part}.wired-{color}"))
    }
  }

  visit_made(tab, Shift { ..tiny, interlocks: ["", "bc"] })
  expect tab.count(css(".switches")) == 1
  expect tab.texts(css(".switches.wired-cyan button")) == ["B", "C"]
}

test "a base in the far corner of the grid still fills the map" {
  corner = plan.read("\n\n    Q a H b K\n        c\n        G")
  tab = open_tab(address_of(Shift { ..tiny, plan: corner }))
  expect tab.attribute(css(".map"), "viewBox") == "0 0 696 416"
  expect position(tab, "[data-person=cook]") == (91, 104)
}

test "a hint that gives up says so, and not that there's no way" {
  set_time_limit(180s)
  tab = open_blank_tab()
  visit_made(tab, Shift { ..endless, open: "h" })
  tab.press("h")
  expect heading(tab) == ["Endless", "1", "10"]
  tab.click("Hint")
  wait(10s)
  expect message(tab)[0] == "Mission control gave up." and tab.count(css(".hinted")) == 0
}
