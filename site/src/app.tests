import test_tabs { css, open_tab }

with test_tabs

test "opening a door slams its partner, and pressing it again shuts it" {
  tab = open_tab("/")
  tab.click("Door C")
  expect tab.texts(css(".door.open")) == ["C"]
  tab.press_in("Door A", "enter")
  expect tab.texts(css(".door.open")) == ["A"]
  tab.press_in("Door A", "space")
  expect tab.count(css(".door.open")) == 0
}

test "pointing at a door shows its partners, and which of them it would slam" {
  tab = open_tab("/")
  tab.click("Door C")
  expect tab.count(css(".wire")) == 3 and tab.count(css(".will-slam")) == 0
  tab.hover("Door A")
  expect tab.count(css(".will-slam")) == 1
  expect tab.count(css("[aria-label='Door C'] .will-slam")) == 1
}
