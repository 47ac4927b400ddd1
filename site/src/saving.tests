// Page tests of what's saved after the browser has refused a save.
import test_tabs { BrowserTab, css, open_blank_tab, open_tab, role }
import ./helpers {
  FakeSpeaker, all_saved, copy_current, heading, listed, open_shift, press_doors, save_warning,
  saved_draft, saved_scores, stars_for, type_keys, wait_for_check,
}
import ./made/link { tiny_link }
import ./shifts/campaign { shifts }
import ./shifts/shift { Shift }
import ./sound { Speaker }

with test_tabs, Speaker = FakeSpeaker {}

fn is_warned(tab: BrowserTab) -> Bool { tab.count(role(:alert)) > 0 }

// Takes the steps with the storage full, dismisses the warning, and frees the storage.
fn while_full(tab: BrowserTab, steps: fn()) {
  tab.set_storage_full(true)
  steps()
  expect tab.texts(role(:alert)) == [save_warning]
  tab.click("Dismiss")
  tab.set_storage_full(false)
}

fn first_stars(tab: BrowserTab) -> List<Int> { [1, 2, 3, 4].map(number => stars_for(tab, number)) }

test "a tab whose save failed shows another tab's stars, and goes on saving its own" {
  tab = open_tab("/")
  while_full(tab, () => press_doors(tab, "cad"))
  press_doors(open_shift(2), "aedbce")
  expect first_stars(tab) == [3, 3, 0, 0]
  for (number, letters) in [(3, "acebde"), (4, "badefbc"), (1, "cad")] {
    tab.click("Shift {number}")
    press_doors(tab, letters)
  }

  expect not is_warned(tab)
  tab.reload()
  expect first_stars(tab) == [3, 3, 3, 3]
}

test "each win that can't be saved is warned of, though the last warning was dismissed" {
  tab = open_tab("/")
  for _ in 0..3 { while_full(tab, () => type_keys(tab, "rcad")) }
}

test "a tab whose draft failed to save takes another tab's, and edits that" {
  tab = open_tab("/")
  while_full(tab, () => copy_current(tab))
  other = open_shift(5)
  copy_current(other)
  expect tab.value("Title") == "Thin Air" and tab.is_disabled("Undo")
  tab.type("Title", "Thick Air")
  expect tab.stored(:local, "draft") == saved_draft(Shift { ..shifts[4], title: "Thick Air" })
  for it in [tab, other] {
    for _ in 0..2 {
      it.click("Make a shift")
      expect it.value("Title") == "Thick Air"
      expect it.texts(css(".room .name")) == shifts[4].plan.rooms.map(room => copy room.place.title)
      it.reload()
    }
  }
}

test "a tab whose sound setting failed to save takes another tab's" {
  tab = open_tab("/")
  while_full(tab, () => tab.click("Sound"))
  other = open_tab("/")
  for _ in 0..2 { other.click("Sound") }
  expect tab.attribute("Sound", "aria-pressed") == "true"
}

test "everything is saved under the name that it always had, and unreadable text is set aside" {
  tab = open_tab("/")
  tab.store(:local, "scores", "[nonsense")
  for label in ["Sound", "Shift 1"] { tab.click(label) }
  press_doors(tab, "cad")
  copy_current(tab)
  saved: List<(Text, Text?)> = [
    ("draft", saved_draft(shifts[0])),
    ("game/First Light", `{"doors":[2,0,3]}`),
    ("last-played", `"First Light"`),
    ("scores", `{"fewest_changes":{"First Light":3}}`),
    ("scores.unread", "[nonsense"),
    ("sound", "false"),
  ]
  expect all_saved(tab) == saved
}

test "a draft that failed to save doesn't come back when another tab undoes its own edit" {
  (tab, other) = (open_tab("/"), open_shift(5))
  copy_current(other)
  while_full(tab, () => copy_current(tab))
  for label in ["Clear", "Undo"] { other.click(label) }
  expect tab.value("Title") == "Thin Air"
}

test "a win is added to scores that the tab hasn't heard of" {
  tab = open_tab("/")
  while_full(tab, () => press_doors(tab, "cad"))
  tab.store(:local, "scores", saved_scores(`"Dirty Boots":7`), is_heard: false)
  tab.click("Shift 2")
  press_doors(tab, "aedbce")
  tab.reload()
  expect first_stars(tab) == [3, 3, 2, 0]
}

fn play_copy(tab: BrowserTab) {
  copy_current(tab)
  tab.click("Play")
}

test "winning a made shift again saves the best score that the tab has for it" {
  tab = open_tab("/")
  play_copy(tab)
  while_full(tab, () => press_doors(tab, "cad"))
  tab.click("Restart")
  press_doors(tab, "bcad")
  tab.reload()
  expect listed(tab) == ["First Light 3"] and stars_for(tab, 1) == 0
}

test "a made shift's unsaved stars outlast another tab's worse win" {
  tab = open_tab("/")
  play_copy(tab)
  while_full(tab, () => press_doors(tab, "cad"))
  other = open_tab("/")
  press_doors(other, "bcad")
  expect listed(tab) == ["First Light 3"] and listed(other) == ["First Light 2"]
  tab.click("Restart")
  press_doors(tab, "bbbcad")
  expect listed(other) == ["First Light 3"]
}

test "an entry that failed to save is saved by changing its game, or by playing it again" {
  tab = open_tab("/")
  copy_current(tab)
  while_full(tab, () => tab.click("Play"))
  letters = each("ca", "")
  press_doors(tab, letters)
  if letters != "" { expect listed(open_tab("/")) == ["First Light 0"] }
  for label in ["Make a shift", "Play"] { tab.click(label) }
  tab.reload()
  expect tab.texts(css(".eyebrow")) == ["A made shift"] and listed(tab) == ["First Light 0"]
  expect heading(tab) == ["First Light", "{letters.size}", "3"]
}

test "a draft that failed to save is saved by copying the same shift again" {
  tab = open_tab("/")
  while_full(tab, () => copy_current(tab))
  copy_current(tab)
  expect tab.stored(:local, "draft") == saved_draft(shifts[0])
  tab.click("Undo")
  expect tab.value("Title") == "" and tab.is_disabled("Undo")
}

test "a win that failed to save is saved when Undo or Redo brings it back" {
  tab = open_tab("/")
  while_full(tab, () => press_doors(tab, "cad"))
  type_keys(tab, each("zy", "rz"))
  tab.reload()
  expect stars_for(tab, 1) == 3
}

test "an unreadable setting or draft is set aside when it's replaced, and a damaged entry isn't" {
  tab = open_blank_tab()
  tab.store(:local, "sound", "maybe")
  tab.store(:local, "draft", "[nonsense")
  tab.store(:local, "made/UQAASEQAS4gAR1UA.AAAEAQAEAQAF.S1EAR1EA", `{"title":`)
  tab.visit("/")
  expect tab.attribute("Sound", "aria-pressed") == "true" and listed(tab) == ["A damaged entry 0"]
  tab.click("Sound")
  copy_current(tab)
  tab.visit("/#{tiny_link}")
  wait_for_check(tab)
  expect listed(tab) == ["Tiny 0"]
  unread: List<(Text, Text?)> = [("draft.unread", "[nonsense"), ("sound.unread", "maybe")]
  expect all_saved(tab).filter(it => it.0.ends_with(".unread")) == unread
}

test "removing an entry takes its unsaved stars, in any tab, and leaves those of the 13" {
  (tab, other) = (open_tab("/"), open_tab("/"))
  while_full(tab, () => press_doors(tab, "cad"))
  play_copy(tab)
  while_full(tab, () => press_doors(tab, "cad"))
  remover = if each(true, false) { tab } else { other }
  for label in ["My shifts", "Remove First Light", "Remove", "Close"] { remover.click(label) }
  for label in ["Make a shift", "Play"] { tab.click(label) }
  expect listed(tab) == ["First Light 0"] and stars_for(tab, 1) == 3
}
