import test_tabs { css, open_tab, role, wait }
import ../helpers {
  FakeSpeaker, copy_current, heading, is_held_back, listed, open_draft, picker_stars, press_doors,
  saved_draft, thinking, told, told_at_last, type_keys, visit_made, with_par,
}
import ../shifts/campaign { shifts, solutions }
import ../shifts/samples { endless, sprawl, tiny }
import ../sound { Speaker }

with test_tabs, Speaker = FakeSpeaker {}

const blank = "There's no title. There's no Greenhouse. There's no crew."

test "copies of the 13 shifts get their pars, even from the middle of a game" {
  set_time_limit(120s)
  tab = open_tab("/")
  tab.set_frame_rate(4)
  for i, par in [3, 6, 6, 7, 6, 7, 8, 7, 8, 9, 10, 10, 13] {
    tab.click("Shift {i + 1}")
    type_keys(tab, solutions[i][..2])
    copy_current(tab)
    expect told_at_last(tab) == with_par(par) and tab.value("Title") == shifts[i].title
  }
}

test "shift 1's copy has stars of its own" {
  tab = open_tab("/")
  copy_current(tab)
  tab.click("Play")
  press_doors(tab, "cad")
  expect listed(tab) == ["First Light 3"] and picker_stars(tab) == 0
}

test "Undo takes back a clearing, a copy and a burst of typing, and the keys leave the game alone" {
  tab = open_draft(tiny)
  tab.type("Title", "Small")
  for label in ["Copy current shift", "Clear"] { tab.click(label) }
  expect told(tab) == blank and is_held_back(tab) and tab.count(css(".room")) == 0
  for title in ["First Light", "Small", "Tiny"] {
    tab.press("z")
    expect tab.value("Title") == title and told(tab) == with_par(3)
  }

  expect tab.is_disabled("Undo") and tab.stored(:local, "draft") == saved_draft(tiny)
  type_keys(tab, "yc")
  expect tab.value("Title") == "Small"
  tab.click("Close")
  expect heading(tab) == ["First Light", "0", "3"]
}

test "a title may have 30 characters, and no more" {
  tab = open_draft(tiny)
  tab.type("Title", "é".repeat(30))
  expect told(tab) == with_par(3)
  tab.type("Title", "é".repeat(31))
  expect told(tab) == "The title has more than 30 characters." and is_held_back(tab)
}

test "a draft that's cleared in a search says at once what's missing, and no par comes later" {
  set_time_limit(120s)
  tab = open_draft(sprawl)
  expect told(tab) == thinking and is_held_back(tab)
  tab.click("Clear")
  always(() => told(tab) == blank, () => wait(10s))
  tab.click("Undo")
  expect told_at_last(tab) == with_par(10)
}

test "a search that gives up says so, and its draft can't be played" {
  set_time_limit(120s)
  tab = open_draft(endless)
  expect told_at_last(tab)
    == "The search gave up after 20,000 positions, so the par isn't known. Try it with fewer doors or people."
  expect is_held_back(tab)
}

test "a link leaves the draft alone, and another tab's edit can't be undone from this one" {
  tab = open_draft(tiny)
  visit_made(tab, shifts[1])
  expect heading(tab)[0] == shifts[1].title and tab.stored(:local, "draft") == saved_draft(tiny)
  for label in ["Make a shift", "Clear"] { tab.click(label) }
  other = open_tab("/")
  other.click("Make a shift")
  other.type("Title", "Theirs")
  expect tab.value("Title") == "Theirs" and tab.is_disabled("Undo")
}

test "a damaged draft is blank, and one that can't be saved can still be played" {
  tab = open_tab("/")
  tab.store(:local, "draft", each("[nonsense", `{"code":"UQAA.AAAE."}`))
  tab.click("Make a shift")
  expect told(tab) == blank
  tab.set_storage_full(true)
  tab.click("Copy current shift")
  expect told(tab) == with_par(3) and tab.count(role(:alert)) == 1
}
