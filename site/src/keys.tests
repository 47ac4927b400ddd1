// Page tests of the keyboard, and what it does to the control that has the focus.
import test_tabs { BrowserTab, css, open_blank_tab, wait }
import ./helpers { FakeSpeaker, copy_current, open_shift, press_doors, type_keys, your_changes }
import ./sound { Speaker }

with test_tabs, Speaker = FakeSpeaker {}

test "with reduced motion, Enter on the last door leaves the result showing" {
  tab = open_blank_tab()
  tab.set_reduced_motion(true)
  tab.visit("/")
  type_keys(tab, "ca")
  tab.press_in("Door D", "enter")
  wait(1s)
  expect tab.texts(css("h2")) == ["First Light", "Everyone's at work"]
}

test "Space that's held on the last door leaves the result showing" {
  tab = open_blank_tab()
  tab.set_reduced_motion(true)
  tab.visit("/")
  type_keys(tab, "ca")
  tab.focus("Door D")
  tab.key_down("space")
  wait(500ms)
  tab.key_repeat("space")
  tab.key_up("space")
  expect tab.texts(css("h2")) == ["First Light", "Everyone's at work"]
}

// Each of these controls can bring up the result, which then takes the focus.
table Finisher | label: Str                  | keys_before: Str {
  door         | "Door D"                    | "ca"
  switch       | "Switch D, amber"           | "ca"
  redo         | "Redo"                      | "cadz"
  undo         | "Undo"                      | "cadr"
  take_out     | "Take out change 2, door C" | "ccad"
}

// The key repeats before the crew have arrived, and again after.
fn hold(tab: BrowserTab, key: Str) {
  tab.key_down(key)
  for _ in 0..2 {
    tab.key_repeat(key)
    wait(3s)
  }

  tab.key_up(key)
}

test "the key press that wins never answers the result too, and the next one does" {
  set_time_limit(120s)
  (key, is_reduced) = (each("enter", "space"), each(true, false))
  tab = open_blank_tab()
  tab.set_reduced_motion(is_reduced)
  tab.visit("/")
  tab.set_frame_rate(4)

  // Measuring moves the test to Chromium, since it's about what a real browser does with a key.
  expect tab.bounding_box("Door D").width > 0.0
  for finisher in Finisher.all {
    for is_held in [false, true] {
      type_keys(tab, finisher.keys_before)
      tab.focus(finisher.label)
      if is_held { hold(tab, key) } else { tab.press(key) }
      wait(3s)
      expect tab.texts(css("h2")) == ["First Light", "Everyone's at work"]
      tab.press(key)
      expect tab.texts(css("h2")) == ["Shut It Behind You"]
      tab.click("Shift 1")
    }
  }
}

test "Ctrl+Z and Ctrl+Shift+Z undo and redo the game, or in the editor only the draft" {
  tab = open_shift(1)
  press_doors(tab, "ca")
  tab.press("ctrl+z")
  expect your_changes(tab) == "C"
  tab.press("ctrl+shift+z")
  expect your_changes(tab) == "C A"
  copy_current(tab)
  tab.click("Clear")
  tab.press("ctrl+z")
  expect tab.value("Title") == "First Light"
  tab.press("ctrl+shift+z")
  expect tab.value("Title") == ""
  tab.click("Close")
  expect your_changes(tab) == "C A"
}
