// Page tests of the hints.
import test_tabs { css, wait }
import ./helpers {
  FakeSpeaker, changes, hinted_doors, message, open_shift, press_doors, result_stars,
}
import ./sound { Speaker }

with test_tabs, Speaker = FakeSpeaker {}

test "a hint marks the next door of a best way, and costs no change" {
  tab = open_shift(1)
  tab.click("Hint")
  wait(1s)
  expect message(tab) == ["Try door C.", "The best way from here takes 3 more changes."]
  expect hinted_doors(tab) == ["C"] and changes(tab) == "0"
  press_doors(tab, "ca")
  expect tab.count(css(".door.hinted")) == 0
  tab.press("t")
  wait(1s)
  expect message(tab) == ["Try door D.", "The best way from here takes 1 more change."]
}

test "following the hints completes a shift in par" {
  tab = open_shift(5)
  for _ in 0..6 {
    tab.click("Hint")
    wait(1s)
    press_doors(tab, hinted_doors(tab)[0])
  }

  expect result_stars(tab) == 3 and tab.is_disabled("Hint")
}

test "a hint says when the shift can't be finished" {
  tab = open_shift(3)
  press_doors(tab, "d")
  tab.click("Hint")
  wait(1s)
  expect message(tab)[0] == "There's no way to finish from here."
}

test "a hint that's still being worked out is dropped when the player moves on" {
  tab = open_shift(13)
  tab.press("t")
  expect message(tab)[0] == "Thinking…"
  tab.click("Shift 1")
  wait(10s)
  expect message(tab)[0] == "Press a door to open or shut it."
  expect tab.count(css(".door.hinted")) == 0
}

test "the longest search still ends with a hint" {
  set_time_limit(60s)
  tab = open_shift(12)
  tab.click("Hint")
  wait(2s)
  expect message(tab)[1] == "The best way from here takes 10 more changes."
}
