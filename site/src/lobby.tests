// Page tests of coming to a shift by a link.
import test_tabs { BrowserTab, css, open_tab, wait }
import ./helpers {
  FakeSpeaker, address_of, all_saved, heading, hinted_doors, listed, picker_stars, press_doors,
  result_stars, visit_made, wait_for_check,
}
import ./made/faults { dusted, opened, tiny_with }
import ./made/link { tiny_link }
import ./made/puzzle { Design }
import ./shifts/campaign { shifts }
import ./shifts/samples { sprawl, tiny }
import ./shifts/shift { Shift }
import ./sound { Speaker }

with test_tabs, Speaker = FakeSpeaker {}

test "a link plays its shift, and a reload returns to the one that was last picked" {
  title = `<b>Tomás & "Ume" #1 100%</b>`
  address = address_of(Shift { ..tiny, title })
  tab = open_tab(address)
  expect heading(tab) == [title, "0", "3"] and tab.count(css(".briefing b")) == 0
  expect tab.count(css(".picker [aria-current]")) == 0
  press_doors(tab, "a")
  tab.reload()
  expect heading(tab) == [title, "1", "3"]
  tab.click("Shift 2")
  tab.reload()
  expect heading(tab) == ["Shut It Behind You", "0", "6"]
  tab.visit(address)
  expect heading(tab) == [title, "1", "3"]
}

test "a made shift has hints and stars, but no next shift, and starts afresh once it's won" {
  tab = open_tab(address_of(tiny))
  tab.click("Hint")
  wait(1s)
  expect hinted_doors(tab) == ["A"]
  press_doors(tab, "abcc")
  expect tab.texts(css(".result p")) == ["That took 4 changes. It can be done in 3."]
  expect result_stars(tab) == 2
  expect tab.texts(css(".result footer button")) == ["Try for par"]
  visit_made(tab, tiny)
  expect heading(tab) == ["Tiny", "0", "3"]
}

test "a copy of a numbered shift shares neither its game nor its stars" {
  tab = open_tab("/")
  press_doors(tab, "b")
  visit_made(tab, shifts[0])
  expect heading(tab) == ["First Light", "0", "3"]
  press_doors(tab, "cad")
  expect result_stars(tab) == 3 and picker_stars(tab) == 0
  tab.click("Shift 1")
  expect heading(tab) == ["First Light", "1", "3"]
}

fn trouble_with(tab: BrowserTab, address: Str) -> Text {
  before = (heading(tab), all_saved(tab))
  tab.visit(address)
  wait_for_check(tab)
  reason = tab.texts(css("dialog p")).join("")
  tab.click("OK")
  expect (heading(tab), all_saved(tab)) == before and tab.address() == "/"
  reason
}

test "a link that's cut short anywhere gets a message, and the 13 can still be played" {
  set_time_limit(120s)
  (tab, address) = (open_tab("/"), address_of(tiny))
  for size in "/#shift=".size..address.size {
    expect trouble_with(tab, address[..size]) == "It has been cut short. Ask for the whole of it."
  }

  press_doors(tab, "cad")
  expect picker_stars(tab) == 3
}

test "a link that ends a sentence opens its shift, and is shared without the punctuation" {
  tab = open_tab("/")
  for after in [".", ")", ").", ",", ";", ":", "!", "?", "]", "?!)]...,;:"] {
    tab.click("Shift 2")
    tab.visit("/#{tiny_link}{after}")
    wait_for_check(tab)
    expect heading(tab) == ["Tiny", "0", "3"] and listed(tab) == ["Tiny 0"]
    expect tab.address() == "/"
  }

  for label in ["My shifts", "Share Tiny"] { tab.click(label) }
  expect tab.value("Link").cut('#').1 == tiny_link
}

test "a whole link with anything else after it is unreadable, and only a cut one is cut short" {
  tab = open_tab("/")
  for after in ["x", ".x", "x.", ".end", "#", "%22", "%E2%80%A6", "%zz"] {
    expect trouble_with(tab, "/#{tiny_link}{after}") == "It can't be read as a shift."
  }

  for (lost, after) in [(3, ""), (1, ")")] {
    address = "/#{tiny_link[..tiny_link.size - lost]}{after}"
    expect trouble_with(tab, address) == "It has been cut short. Ask for the whole of it."
  }

  expect all_saved(tab) == []
}

test "a link that's unreadable or fails the check says why, and changes nothing" {
  tab = open_tab(each("/", address_of(tiny)))
  press_doors(tab, "a")
  cases: List<(Text, Text)> = [
    ("shift=%zz.end", "It can't be read as a shift."),
    (link.write(tiny_with([opened(0), opened(1)])), "Doors A and B are both open on amber."),
    (link.write(tiny_with([dusted(0)])), "This shift can't be won."),
    (link.write(Design { ..Design.of(tiny), title: "" }), "There's no title."),
  ]
  for (text, reason) in cases { expect trouble_with(tab, "/#{text}") == reason }
}

test "while a link is being checked the keys do nothing, and picking a shift gives it up" {
  tab = open_tab(address_of(sprawl))
  tab.press("c")
  expect tab.count(css(".checking")) == 1 and tab.count(css(".door")) == 0
  tab.click("Shift 1")
  wait(10s)
  expect heading(tab) == ["First Light", "0", "3"] and tab.stored_keys(:local) == ["last-played"]
  expect tab.address() == "/"
}

test "picking a shift gives up the return to a made one" {
  tab = open_tab("/")
  visit_made(tab, shifts[11])
  tab.reload()
  expect tab.count(css(".checking")) == 1
  tab.click("Shift 1")
  for _ in 0..2 {
    wait(10s)
    expect heading(tab)[0] == "First Light"
    tab.reload()
  }
}
