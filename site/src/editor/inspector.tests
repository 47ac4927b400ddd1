// Page tests of building and changing a draft.
import test_tabs { BrowserTab, css, open_blank_tab, open_tab }
import ../helpers {
  FakeSpeaker, click_or_tap, duties, heading, is_held_back, listed, open_draft, picker_stars,
  press_doors, result_stars, saved_draft, tab_to, told, told_at_last, with_par,
}
import ../shifts/campaign { shifts }
import ../shifts/samples { sprawl, tiny }
import ../sound { Speaker }

with test_tabs, Speaker = FakeSpeaker {}

// Clicks each of these controls in turn. A "|" or a new line goes between them.
fn click_all(tab: BrowserTab, script: Str) {
  for label in labels(script) { tab.click(label) }
}

fn labels(script: Str) -> List<Text> {
  script.replace("\n", "|").split('|').list().map(label => "{label.trim()}")
}

const tiny_script = """
  Row 1, column 1 | Add the Quarters | Tomás | Ume
  Row 1, column 2 | Add the Hub
  Row 1, column 3 | Add the Galley
  Row 2, column 2 | Add the Greenhouse
  Add a door: Hub to Greenhouse | amber
  Add a door: Quarters to Hub | amber
  Add a door: Hub to Galley | amber
  """

fn check_tiny(tab: BrowserTab) {
  expect told(tab) == with_par(3) and tab.stored(:local, "draft") == saved_draft(tiny)
  tab.reload()
  tab.set_frame_rate(4)
  tab.click("Make a shift")
  expect told(tab) == with_par(3)
  tab.click("Play")
  press_doors(tab, "abcc")
  expect result_stars(tab) == 2 and heading(tab) == ["Tiny", "4", "3"]
  expect tab.texts(css(".result footer button")) == ["Try for par"]
  tab.click("Try for par")
  press_doors(tab, "acb")
  expect result_stars(tab) == 3 and picker_stars(tab) == 0
}

test "Tiny is built by mouse or by finger on a phone, and played" {
  set_time_limit(120s)
  (tab, has_touch) = (open_blank_tab(), each(false, true))
  if has_touch { tab.add_touch_screen() }
  tab.resize(390, 700)
  tab.visit("/")
  for label in labels("Make a shift | Copy current shift | Clear | {tiny_script}") {
    click_or_tap(tab, label, has_touch)
    expect not tab.overflows_horizontally(css("html"))
  }

  tab.type("Title", "Tiny")
  check_tiny(tab)
}

test "Tiny is built by keyboard alone on a laptop, and played" {
  set_time_limit(120s)
  tab = open_tab("/")
  tab.resize(1366, 768)

  // Measuring moves the test to Chromium, since it's about where a real browser puts the focus.
  expect not tab.overflows_horizontally(css("html"))
  steps: List<(Text, Text)> = [
    ("Make a shift", "enter"),
    ("Title", "T i n y"),
    ("Row 1, column 1", "enter"),
    ("Add the Quarters", "enter"),
    ("Tomás", "space shift+tab space escape right enter"),
    ("Add the Hub", "enter escape right space"),
    ("Add the Galley", "enter escape left enter"),
    ("amber", "space escape left down enter"),
    ("Add the Greenhouse", "enter escape up enter"),
    ("amber", "space escape up left enter"),
    ("amber", "space"),
  ]
  for (label, keys) in steps {
    tab_to(tab, label)
    for key in keys.words() { tab.press(key) }
  }

  tab_to(tab, "Play")
  check_tiny(tab)
}

fn marked(tab: BrowserTab) -> Text {
  ["A", "B", "C", "Quarters", "Hub", "Galley", "Greenhouse", "Tomás", "Ume", "Nadia"]
    .filter(name => tab.count(css(".fault[data-on='{name}']")) > 0)
    .join(" ")
}

test "each edit that spoils Tiny is told and marked, and Undo takes it back" {
  tab = open_draft(tiny)
  cases: List<(Text, Text, Text)> = [
    (
      "Edit door A | Starts open | Edit door B | Starts open",
      "A B",
      "Doors A and B are both open on amber.",
    ),
    ("Edit the Quarters | Empty of air", "Tomás Ume", "Tomás and Ume are in vacuum without suits."),
    (
      "Edit the Galley | Dusty | Edit door B | Starts open",
      "Hub",
      "Dust is about to get into the Hub.",
    ),
    ("Edit the Hub | Nadia", "Nadia", "Nadia's post, the Lab, is missing."),
    ("Edit the Galley | Tomás | Edit the Greenhouse | Ume", "Tomás Ume", "It's already won."),
    (
      "Edit the Greenhouse | Dusty",
      "Greenhouse",
      "It's already lost, since the Greenhouse is dusty.",
    ),
    ("Edit the Quarters | Dusty", "", "This shift can't be won. Every way has been tried."),
    ("Edit door A | Remove the door", "", "This shift can't be won. Every way has been tried."),
    ("Remove Tomás | Edit the Quarters | Ume", "", "There's no crew."),
    ("Edit the Quarters | Remove the room", "", "There's no crew."),
  ]
  for (script, marks, words) in cases {
    click_all(tab, script)
    expect told(tab) == words and marked(tab) == marks
    expect is_held_back(tab)
    while tab.is_enabled("Undo") { tab.click("Undo") }
    expect told(tab) == with_par(3) and tab.stored(:local, "draft") == saved_draft(tiny)
  }

  tab.click("Redo")
  for (letter, room) in [("a", "galley"), ("b", "greenhouse")] {
    tab.click("Edit door {letter.upper_ascii()}")
    expect tab.texts(css("#inspector h3"))[0].lower_ascii() == "door {letter}: hub to {room}"
  }
}

test "shift 13's copy can't be won without Oona's suit, and its breach can't be filled" {
  tab = open_draft(shifts[12])
  click_all(tab, "Suit for Oona | Edit the Breach")
  expect told_at_last(tab) == "This shift can't be won. Every way has been tried."
  expect tab.is_checked("Empty of air") and tab.is_disabled("Empty of air")
}

test "a new title keeps the stars and the game, and any other difference makes another shift" {
  tab = open_draft(tiny)
  click_all(tab, "Play | Door A | Door C | Door B | Restart | Door A | Make a shift")
  tab.type("Title", "Small")
  tab.click("Play")
  expect heading(tab) == ["Small", "1", "3"] and listed(tab) == ["Small 3"]
  click_all(tab, "Make a shift | Edit door C | amber | Play")
  expect heading(tab) == ["Small", "0", "4"] and listed(tab).sorted() == ["Small 0", "Small 3"]
  tab.click("My shifts")
  tab.click(css(".entries li:has(.earned) [aria-label='Remove Small']"))
  click_all(tab, "Remove | Close")
  expect heading(tab) == ["Small", "0", "4"] and listed(tab) == ["Small 0"]
  click_all(tab, "Make a shift | Edit door C | amber | Play")
  expect heading(tab) == ["Small", "0", "3"] and listed(tab) == ["Small 0", "Small 0"]
}

test "ties go by reading order, whatever order the rooms were placed in, and however it's turned" {
  tab = open_tab("/")
  if each(false, true) { tab.resize(390, 700) }
  tab.click("Make a shift")
  tab.type("Title", "Ties")
  click_all(tab, """
    Row 3, column 1 | Add the Greenhouse
    Row 2, column 1 | Add the Suit Room | Row 2, column 2 | Add the Airlock
    Row 2, column 3 | Add the Landing Pad
    Row 1, column 2 | Add the Hub | Row 1, column 1 | Add the Quarters | Petra
    Add a door: Suit Room to Greenhouse
    Add a door: Airlock to Landing Pad | cyan
    Add a door: Suit Room to Airlock | Starts open
    Add a door: Hub to Airlock | Starts open | cyan
    Add a door: Quarters to Suit Room | Starts open
    Add a door: Quarters to Hub | Starts open
    """)
  expect told(tab) == with_par(2)
  click_all(tab, "Play | Door F | Door E")
  expect duties(tab)[0] == "Waiting: Airlock"
  expect tab.texts(css(".message strong")) == ["Door E refused: Petra has no suit."]
  tab.click("Restart")
  press_doors(tab, "ae")
  expect result_stars(tab) == 3
}

test "a tenth door or a sixth person can't be added" {
  tab = open_draft(sprawl)
  tab.click("Add a door: Observatory to Medbay")
  expect tab.is_visible("A shift can't have more than 9 doors.")
  tab.click("Edit the Hub")
  expect tab.attribute("Sefa", "aria-disabled") == "true"
  tab.focus("Sefa")
  tab.press("enter")
  expect tab.stored(:local, "draft") == saved_draft(sprawl) and tab.is_disabled("Undo")
}

test "rooms grow and shrink, and two that touch twice still get only one door" {
  tab = open_draft(tiny)
  click_all(tab, """
    Edit the Quarters | Grow at the bottom | Grow at the bottom | Shrink at the top
    Add a door: Quarters to Greenhouse | Edit the Greenhouse | Grow at the bottom
    Add a door: Quarters to Greenhouse
    """)
  expect tab.is_visible("These two rooms already have a door.") and tab.count(css(".door")) == 3
  expect tab.attribute(css(".room.at-quarters"), "transform") == "translate(32 240)"
  expect tab.attribute(css(".room.at-quarters .floor"), "height") == "352"
  tab.click("Row 1, column 1")
  expect tab.count(css(".choices button")) == 14 and tab.count("Add the Hub") == 0
}

test "nothing that's pressed at random breaks the editor" {
  set_time_limit(120s)
  tab = open_draft(shifts[each(0, 3, 12)])
  tab.set_frame_rate(4)
  tab.click("Edit the Hub")
  tab.run_random_steps(50)
}
