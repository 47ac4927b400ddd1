// Page tests of when a door's wiring is shown.
import test_tabs { css, open_tab }
import ./helpers { FakeSpeaker }
import ./sound { Speaker }

with test_tabs, Speaker = FakeSpeaker {}

test "a switch that's pressed after a door keeps its wires showing" {
  tab = open_tab("/")
  tab.click("Door A")
  tab.click("Switch C, amber")
  expect tab.count(css(".wire")) == 3
}
