// Page tests that nothing is out of reach in a small window.
import test_tabs { css, open_tab }
import ./helpers { FakeSpeaker }
import ./sound { Speaker }

with test_tabs, Speaker = FakeSpeaker {}

test "with a mouse in a narrow window, the last shift is in sight" {
  tab = open_tab("/")
  tab.resize(500, 900)
  last = tab.bounding_box("Shift 13")
  expect last.x + last.width <= 500.0
}

test "the rules aren't cut off on a small phone" {
  tab = open_tab("/")
  tab.resize(320, 568)
  tab.click("How to play")
  expect not tab.overflows_horizontally(css("dialog"))
}
