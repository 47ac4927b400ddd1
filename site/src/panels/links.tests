import test_tabs { BrowserTab, css, open_tab }
import ../helpers {
  FakeSpeaker, address_of, copy_current, heading, listed, open_draft, press_doors,
}
import ../shifts/samples { tiny }
import ../sound { Speaker }

with test_tabs, Speaker = FakeSpeaker {}

// The link that's showing, without its site.
fn shown_address(tab: BrowserTab) -> Text {
  whole = tab.value("Link")
  expect whole.starts_with("http") and tab.copied() == whole
  expect tab.is_visible("The link has been copied.")
  "/{whole.split('/').list()[3..].join("/")}"
}

test "a friend gets the draft that was shared, with its title as plain text" {
  title = `<b>Tomás & "Ume" #1 100%</b>`
  tab = open_draft(tiny)
  tab.type("Title", title)
  tab.click("Share")
  address = shown_address(tab)
  friend = open_tab(address, browser: "friend")
  expect heading(friend) == [title, "0", "3"] and friend.count(css(".briefing b")) == 0
  press_doors(friend, "a")
  friend.click("Shift 2")
  friend.visit(address)
  expect heading(friend) == [title, "1", "3"] and listed(friend) == ["{title} 0"]
  copy_current(friend)
  expect friend.stored(:local, "draft") == tab.stored(:local, "draft")
}

test "a shift can be passed on from My shifts" {
  tab = open_tab(address_of(tiny).replace("#", "?from=chat#"))
  for label in ["My shifts", "Share Tiny"] { tab.click(label) }
  expect shown_address(tab) == address_of(tiny)
  for label in ["Done", "Close"] { tab.click(label) }
  expect tab.count(css("dialog")) == 0
}
