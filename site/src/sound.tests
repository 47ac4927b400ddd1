import test_tabs { css, open_tab, wait }
import ./helpers { FakeSpeaker, press_doors, type_keys }

test "the fanfare waits for the crew to arrive" with test_tabs, Speaker = FakeSpeaker {} {
  tab = open_tab("/")
  type_keys(tab, "cad")
  expect Speaker.heard == [:slide, :slide, :slam, :slide, :slam]
  wait(4s)
  expect Speaker.heard[5..] == [:fanfare]
}

test "a muted page is silent, even after a reload" with test_tabs, Speaker = FakeSpeaker {} {
  tab = open_tab("/")
  tab.click("Sound")
  tab.reload()
  press_doors(tab, "c")
  expect Speaker.heard == []
  tab.click("Sound")
  press_doors(tab, "c")
  expect Speaker.heard == [:slam]
}

test "a shift can be played with the real synthesizer" with test_tabs {
  tab = open_tab("/")
  press_doors(tab, "cad")
  expect tab.count(css(".result")) == 1
}
