// Page tests that everything can be reached and read in any window from 320 by 256.
import random
import test_tabs { BoundingBox, BrowserTab, css }
import ./helpers {
  FakeSpeaker, click_or_tap, copy_current, heading, holds, open_window, too_wide, type_keys,
  win_with_finale,
}
import ./sound { Speaker }

with test_tabs, Speaker = FakeSpeaker {}

test "in half of a phone's screen, a shift is picked, a refusal is read and the editor closes" {
  (width, height, has_touch) = each((360, 340, true), (320, 256, false))
  tab = open_window(width, height, has_touch)
  expect holds(tab.bounding_box(css(".picker")), tab.bounding_box("Shift 4"))
  for label in ["Shift 4", "Door C"] { click_or_tap(tab, label, has_touch) }
  expect tab.is_visible("Door C refused: Ume and Ravi have no suits.")
  bar = tab.bounding_box(css(".message-bar"))
  expect tab.bounding_boxes(css(".message > *")).all(words => holds(bar, words))
  expect not tab.bounding_boxes(css(".briefing, .readouts, .stage")).any(it => it.overlaps(bar))
  for label in ["Make a shift", "Copy current shift", "Close"] {
    click_or_tap(tab, label, has_touch)
  }

  expect tab.count(css(".editor")) == 0
  click_or_tap(tab, "Shift 13", has_touch)
  expect heading(tab)[0] == "Lucky Thirteen"
}

// These are on both sides of each size where the styles change.
const widths: List<Int> = [320, 412, 559, 560, 672, 800, 801, 1088, 1089]
const heights: List<Int> = [256, 340, 480, 481, 600]

fn windows(seed: u64) -> List<(Int, Int)> {
  var rng = random.new(seed)
  widths.flat_map(width => heights.map(height => (width, height)))
    + List.filled_by(10, _ => (320 + rng.below(1000), 256 + rng.below(600)))
}

fn boxes(tab: BrowserTab, selector: Str) -> List<BoundingBox> {
  if tab.count(css(selector)) == 0 { [] } else { tab.bounding_boxes(css(selector)) }
}

// Neighbors may share a fraction of a pixel.
fn core(box: BoundingBox) -> BoundingBox {
  BoundingBox { x: box.x + 1.0, y: box.y + 1.0, width: box.width - 2.0, height: box.height - 2.0 }
}

fn are_apart(tab: BrowserTab, selector: Str) -> Bool {
  found = boxes(tab, selector).map(core)
  found.all(box => found.count(other => other.overlaps(box)) == 1)
}

fn holds_its_parts(tab: BrowserTab, panel: Str) -> Bool {
  outer = boxes(tab, panel).first() else return true
  boxes(tab, "{panel} :is(button, input, .message > *)").all(part => holds(outer, core(part)))
}

// The names of the rules that this window breaks.
fn faults(tab: BrowserTab, width: Int, height: Int, has_touch: Bool) -> List<Text> {
  is_upright = width <= 800 and width <= height

  // The verdict stays in sight while the editor's panel scrolls behind it, and may scroll itself.
  is_pinned = is_upright and height > 480 and tab.count(css(".editor")) > 0

  // The card stands in for the panels on a phone on its side, and for the map on an upright one.
  is_on_its_side = width >= 560 and height <= 480
  panels = ".top, .briefing, .heading, .readouts"
  rules: List<(Text, Bool)> = [
    ("fits its width", too_wide(tab).all(kind => has_touch and kind == "nav")),
    ("shows some shifts", tab.bounding_box(css(".picker")).width >= 130.0),
    ("has a map", tab.bounding_box(css(".stage")).height >= 110.0),
    ("has room for words", tab.bounding_box(css(".message")).width >= 200.0),
    ("has room for panels", boxes(tab, ".briefing, .readouts").all(it => it.height >= 50.0)),
    ("panels apart", is_pinned or are_apart(tab, "{panels}, .stage, .message-bar")),
    ("card clear of the map", is_upright or are_apart(tab, ".result, .stage, .message-bar")),
    ("card clear of the panels", is_on_its_side or are_apart(tab, "{panels}, .result")),
    ("top bar apart", are_apart(tab, ".top > :not(dialog)")),
    ("message apart", is_pinned or are_apart(tab, ".message > *, .controls button")),
    ("message inside", is_pinned or holds_its_parts(tab, ".message-bar")),
    ("heading inside", holds_its_parts(tab, ".heading")),
    ("labels inside", not tab.overflows_horizontally(css(".controls button, .duties label"))),
  ]
  rules.filter(rule => not rule.1).map(rule => copy rule.0)
}

type Scene = long_message | win | editor

fn set_up(tab: BrowserTab, scene: Scene) {
  match scene {
    :long_message => {
      tab.click("Shift 12")
      type_keys(tab, "abfcgegdagfhfedfgdhe")
      tab.click("Take out change 1, door A")
    }
    :win => win_with_finale(tab, 1)
    :editor => {
      tab.click("Shift 13")
      copy_current(tab)
      tab.click("Edit the Hub")
    }
  }
}

test "in any window, nothing is squeezed away, or drawn over anything else" {
  set_time_limit(120s)
  (scene, has_touch) = (Scene.all[each(0..Scene.all.size)], each(false, true))
  tab = open_window(1366, 768, has_touch)
  set_up(tab, scene)
  var found = List<Text>()
  for (width, height) in windows(u64(Int(scene))) {
    tab.resize(width, height)
    for fault in faults(tab, width, height, has_touch) { found.push("{width}x{height}: {fault}") }
  }

  expect found == []
}
