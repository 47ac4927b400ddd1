// Page tests that nothing is out of reach in a small window.
import test_tabs { BrowserTab, css, open_blank_tab, open_tab }
import ./helpers { FakeSpeaker }
import ./shifts/campaign { solutions }
import ./sound { Speaker }

with test_tabs, Speaker = FakeSpeaker {}

test "with a mouse in a narrow window, the last shift is in sight" {
  tab = open_tab("/")
  tab.resize(500, 900)
  last = tab.bounding_box("Shift 13")
  expect last.x + last.width <= 500.0
}

test "the rules aren't cut off on a small phone" {
  tab = open_tab("/")
  tab.resize(320, 568)
  tab.click("How to play")
  expect not tab.overflows_horizontally(css("dialog"))
}

// The kinds of element that hold something wider than themselves.
fn too_wide(tab: BrowserTab) -> List<Text> {
  kinds: List<Text> = [
    "html", "header", "nav", "main", "section", "aside", "footer", "dialog", "ul", "li", "p",
    "div[role=group]",
  ]
  kinds.filter(kind => tab.count(css(kind)) > 0 and tab.overflows_horizontally(css(kind)))
}

test "in a window of any width, only a finger ever has to scroll sideways, and only the shifts" {
  set_time_limit(120s)
  has_touch = each(false, true)
  tab = open_blank_tab()
  if has_touch { tab.add_touch_screen() }
  tab.set_reduced_motion(true)
  tab.visit("/")
  for (width, height) in [(320, 568), (500, 900), (568, 320), (820, 1100), (1090, 700)] {
    tab.resize(width, height)
    expected: List<Text> = if has_touch and width < 650 { ["nav"] } else { [] }
    for index in [0, 6, 11] {
      tab.click("Shift {index + 1}")
      expect too_wide(tab) == expected
      for letter in solutions[index].chars { tab.press("{letter}") }
      expect tab.is_visible(css(".result")) and too_wide(tab) == expected
    }

    tab.click("How to play")
    expect too_wide(tab) == expected
    tab.click("Got it")
  }
}
