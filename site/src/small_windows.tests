// Page tests that everything can be reached and read in any window from 320 by 256.
import test_tabs { BrowserTab, css }
import ./helpers { FakeSpeaker, heading }
import ./layout { holds, open_window }
import ./sound { Speaker }

with test_tabs, Speaker = FakeSpeaker {}

test "in half of a phone's screen, a shift is picked, a refusal is read and the editor closes" {
  (width, height, has_touch) = each((360, 340, true), (320, 256, false))
  tab = open_window(width, height, has_touch)
  expect holds(tab.bounding_box(css(".picker")), tab.bounding_box("Shift 4"))
  for label in ["Shift 4", "Door C"] { press(tab, label, has_touch) }
  expect tab.is_visible("Door C refused: Ume and Ravi have no suits.")
  bar = tab.bounding_box(css(".message-bar"))
  expect tab.bounding_boxes(css(".message > *")).all(words => holds(bar, words))
  expect not tab.bounding_boxes(css(".briefing, .readouts, .stage")).any(it => it.overlaps(bar))
  for label in ["Make a shift", "Copy current shift", "Close"] { press(tab, label, has_touch) }
  expect tab.count(css(".editor")) == 0
  press(tab, "Shift 13", has_touch)
  expect heading(tab)[0] == "Lucky Thirteen"
}

fn press(tab: BrowserTab, label: Str, has_touch: Bool) {
  if has_touch { tab.tap(label) } else { tab.click(label) }
}
