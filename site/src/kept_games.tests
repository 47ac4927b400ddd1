// Page tests of leaving a shift and coming back to it.
import test_tabs { BrowserTab, css, open_tab, role, wait }
import ./helpers {
  FakeSpeaker, changes, drawn_path, duties, message, open_doors, open_shift, picker_stars, position,
  press_doors, rooms, save_warning, type_keys,
}
import ./sound { Speaker }

with test_tabs, Speaker = FakeSpeaker {}

fn changes_in(tab: BrowserTab, number: Int) -> Text {
  tab.click("Shift {number}")
  changes(tab)
}

test "each shift's game comes back as it was left, and a won one at its start" {
  tab = open_tab("/")
  press_doors(tab, "ca")
  tab.click("Shift 2")
  press_doors(tab, "a")
  tab.click("Shift 1")
  for i in 0..2 {
    if i == 1 { tab.reload() }
    expect changes(tab) == "2" and open_doors(tab) == ["A"]
    expect duties(tab)[..2] == ["Waiting: Hub", "At work"]
    expect message(tab) == ["Your game was picked up where you left it.", "At work: 1 of 2."]
  }

  press_doors(tab, "d")
  expect tab.texts(css(".result p")) == ["That took 3 changes, and it can't be done in fewer."]
  expect changes_in(tab, 2) == "1" and duties(tab)[0] == "Waiting: Hub"
  expect changes_in(tab, 1) == "0" and tab.is_disabled("Undo") and picker_stars(tab) == 3
  expect message(tab)[0] == "Press a door to open or shut it."
}

test "what was undone or came before a restart doesn't come back" {
  tab = open_tab("/")
  press_doors(tab, "ca")
  tab.click("Undo")
  tab.reload()
  expect changes(tab) == "1" and open_doors(tab) == ["C"] and tab.is_disabled("Redo")
  expect duties(tab)[..2] == ["Waiting: Hub", "Waiting: Hub"]
  tab.click("Undo")
  expect changes(tab) == "0" and open_doors(tab) == [] and tab.is_disabled("Undo")
  press_doors(tab, "ca")
  tab.click("Restart")
  tab.reload()
  expect changes(tab) == "0" and tab.is_disabled("Undo")
}

test "a lost game comes back with its reason and its path, and can be undone" {
  tab = open_shift(3)
  press_doors(tab, "dcb")
  tab.reload()
  expect changes(tab) == "3"
    and message(tab) == [
      "The crop is lost.",
      "Dust spread Hub → Greenhouse. Your game was picked up where you left it.",
    ]
  expect drawn_path(tab) == "348,104 404,104 524,104 580,104"
  expect tab.count(css(".gust")) == 0
  tab.click("Undo")
  expect changes(tab) == "2" and open_doors(tab) == ["C", "D"] and picker_stars(tab) == 0
  expect rooms(tab, "dusty") == ["Hub", "Stores", "Corridor"]
}

test "no walk or sound is replayed" {
  tab = open_tab("/")
  press_doors(tab, "ca")
  heard = Speaker.heard.size
  if each(true, false) {
    tab.reload()
  } else {
    expect [changes_in(tab, 2), changes_in(tab, 1)] == ["0", "2"]
  }

  for _ in 0..3 {
    expect position(tab, "[data-person=chemist]") == (348, 104) and tab.count(css(".walking")) == 0
    wait(400ms)
  }

  expect Speaker.heard.size == heard
}

test "tabs keep each other's shifts, and a damaged game costs only its own" {
  (one, other) = (open_tab("/"), open_shift(2))
  press_doors(one, "c")
  press_doors(other, "a")
  press_doors(one, "a")
  third = open_tab("/")
  expect changes_in(third, 1) == "2" and changes_in(third, 2) == "1"
  expect third.stored(:local, "game/First Light") == `{"doors":[2,0]}`
  third.store(
    :local,
    "game/First Light",
    each(
      `{"doors":[2,4]}`,
      `{"doors":[2,-1]}`,
      `{"doors":[2,1e30]}`,
      `{"doors":"ca"}`,
      `{"doors":[2`,
      `{"doors":[2,0,3]}`,
      `null`,
      "",
    ),
  )
  fourth = open_tab("/")
  expect changes_in(fourth, 1) == "0" and fourth.is_disabled("Undo") and picker_stars(fourth) == 0
  expect changes_in(fourth, 2) == "1" and changes(one) == "2"
  expect changes_in(fourth, 1) == "0"
  press_doors(fourth, "b")
  fourth.reload()
  expect changes(fourth) == "1" and open_doors(fourth) == ["B"]
}

test "of two tabs on one shift, each shows its own game, and the last to change it is kept" {
  (one, other) = (open_shift(4), open_tab("/"))
  press_doors(one, "ad")
  press_doors(other, "e")
  expect open_doors(one) == ["D"] and open_doors(other) == ["E"]

  // A refusal, a hint, a Redo with nothing to redo and leaving aren't changes, but an Undo is.
  type_keys(one, "cty")
  expect changes_in(one, 1) == "0" and changes_in(one, 4) == "1" and open_doors(one) == ["E"]
  press_doors(other, "f")
  one.press("z")
  expect changes(other) == "2" and changes(open_tab("/")) == "0"
}

test "if the browser can't save, the player is told, and the tab keeps the games itself" {
  tab = open_tab("/")
  press_doors(tab, "c")
  expect tab.count(role(:alert)) == 0
  tab.set_storage_full(true)
  press_doors(tab, "a")
  expect tab.texts(role(:alert)) == [save_warning]
  expect changes_in(tab, 2) == "0" and changes_in(tab, 1) == "2"
  tab.set_storage_full(false)
  press_doors(tab, "b")
  tab.reload()
  expect changes(tab) == "3"
}

test "a game that failed to save gives way to a later one from another tab" {
  tab = open_tab("/")
  tab.set_storage_full(true)
  press_doors(tab, "ca")
  tab.set_storage_full(false)
  press_doors(open_tab("/"), "b")
  expect changes(tab) == "2"
  expect changes_in(tab, 2) == "0" and changes_in(tab, 1) == "1"
  press_doors(tab, "c")
  expect open_doors(open_tab("/")) == ["C"]
}
