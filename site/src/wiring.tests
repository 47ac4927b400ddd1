// Page tests of when a door's wiring is shown.
import test_tabs { BrowserTab, css, open_tab }
import ./helpers { FakeSpeaker }
import ./sound { Speaker }

with test_tabs, Speaker = FakeSpeaker {}

test "a switch that's pressed after a door keeps its wires showing" {
  tab = open_tab("/")
  tab.click("Door A")
  tab.click("Switch C, amber")
  expect tab.count(css(".wire")) == 3
}

type Approach = point | click | focus

fn approach(tab: BrowserTab, how: Approach, label: Str) {
  match how {
    :point => tab.hover(label)
    :click => tab.click(label)
    :focus => tab.focus(label)
  }
}

// The first shift's four doors are all on one interlock.
fn wired_to(tab: BrowserTab) -> Text {
  ["a", "b", "c", "d"].filter(letter => tab.count(css(".wire[data-to={letter}]")) > 0).join("")
}

test "the wires are those of the door or switch that the player went to last, until they leave it" {
  (first, second) = (each("Door A", "Switch A, amber"), each("Door B", "Switch B, amber"))
  tab = open_tab("/")
  tab.set_frame_rate(4)
  for first_way in Approach.all {
    for second_way in Approach.all {
      approach(tab, first_way, first)
      expect wired_to(tab) == "bcd"
      approach(tab, second_way, second)
      expect wired_to(tab) == "acd"
      tab.click("Shift 1")
      expect wired_to(tab) == ""
    }
  }
}
