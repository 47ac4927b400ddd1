// Page tests of what the keyboard does to the control that has the focus.
import test_tabs { css, open_blank_tab, wait }
import ./helpers { FakeSpeaker }
import ./sound { Speaker }

with test_tabs, Speaker = FakeSpeaker {}

test "with reduced motion, Enter on the last door leaves the result showing" {
  tab = open_blank_tab()
  tab.set_reduced_motion(true)
  tab.visit("/")
  for key in ["c", "a"] { tab.press(key) }
  tab.press_in("Door D", "enter")
  wait(1s)
  expect tab.texts(css("h2")) == ["First Light", "Everyone's at work"]
}

test "Space that's held on the last door leaves the result showing" {
  tab = open_blank_tab()
  tab.set_reduced_motion(true)
  tab.visit("/")
  for key in ["c", "a"] { tab.press(key) }
  tab.focus("Door D")
  tab.key_down("space")
  wait(500ms)
  tab.key_repeat("space")
  tab.key_up("space")
  expect tab.texts(css("h2")) == ["First Light", "Everyone's at work"]
}
