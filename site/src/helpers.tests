// Every step and reading that two files of page tests share. One that only a single file needs
// stays in that file.
import test_tabs { BoundingBox, BrowserTab, becomes_true, css, open_blank_tab, open_tab, wait }
import ./cues { Cue }
import ./made/link
import ./made/puzzle { Design }
import ./shifts/campaign { shifts, solutions }
import ./shifts/shift { Shift }
import ./sound { Speaker }

pub shared type FakeSpeaker { pub heard: List<Cue> = [] }

pub FakeSpeaker is Speaker {
  fn play(edit self, cue: Cue) { @heard.push(cue) }
}

// Getting to a shift

pub fn open_shift(number: Int) -> BrowserTab {
  tab = open_tab("/")
  tab.click("Shift {number}")
  tab
}

// Motion is reduced, so that the page can be measured at once.
pub fn open_window(width: Int, height: Int, has_touch: Bool) -> BrowserTab {
  tab = open_blank_tab()
  if has_touch { tab.add_touch_screen() }
  tab.set_reduced_motion(true)
  tab.resize(width, height)
  tab.visit("/")
  tab
}

pub fn address_of(shift: Shift) -> Text { "/#{link.write(Design.of(shift))}" }

pub fn wait_for_check(tab: BrowserTab) {
  expect becomes_true(10s, () => tab.count(css(".checking")) == 0)
}

// Plays the shift as a made one, by following its link.
pub fn visit_made(tab: BrowserTab, shift: Shift) {
  tab.visit(address_of(shift))
  wait_for_check(tab)
}

// Playing

// Presses each door in turn, and lets the crew finish walking.
pub fn press_doors(tab: BrowserTab, letters: Str) {
  for letter in letters.upper_ascii().chars { tab.click("Door {letter}") }
  wait(4s)
}

// This doesn't wait for the crew.
pub fn type_keys(tab: BrowserTab, letters: Str) {
  for letter in letters.chars { tab.press("{letter}") }
}

pub fn click_or_tap(tab: BrowserTab, label: Str, has_touch: Bool) {
  if has_touch { tab.tap(label) } else { tab.click(label) }
}

// Presses Tab until this control has the focus.
pub fn tab_to(tab: BrowserTab, label: Str) {
  for _ in 0..30 {
    if tab.is_focused(label) { break }
    tab.press("tab")
  }

  expect tab.is_focused(label)
}

// Every shift is already done, so that the card has its last line too.
pub fn win_with_finale(tab: BrowserTab, index: Size) {
  bests = shifts.map(shift => "\"{shift.title}\": {shift.par}").join(", ")
  tab.store(:local, "scores", saved_scores(bests))
  tab.click("Shift {index + 1}")
  type_keys(tab, solutions[index])
}

// Reading the panels

// The title, the changes and the par.
pub fn heading(tab: BrowserTab) -> List<Text> { tab.texts(css(".briefing h2, .score dd")) }

pub fn changes(tab: BrowserTab) -> Text { tab.texts(css(".score dd"))[0] }

// The headline and the detail.
pub fn message(tab: BrowserTab) -> List<Text> { tab.texts(css(".message > *")) }

// How each line of the To do list stands.
pub fn duties(tab: BrowserTab) -> List<Text> { tab.texts(css(".duties small")) }

// The letters in "Your changes", such as "C A".
pub fn your_changes(tab: BrowserTab) -> Text { tab.texts(css(".changes button")).join(" ") }

pub fn stars_for(tab: BrowserTab, number: Int) -> Int {
  tab.count(css("[aria-label='Shift {number}'] .earned"))
}

pub fn picker_stars(tab: BrowserTab) -> Int { tab.count(css(".picker .earned")) }

pub fn result_stars(tab: BrowserTab) -> Int { tab.count(css(".result .earned")) }

// The title of each entry in My shifts, and then its stars.
pub fn listed(tab: BrowserTab) -> List<Text> {
  tab.click("My shifts")
  wait(1s)
  titles = tab.texts(css(".entries b"))
  found = List.filled_by(
    titles.size,
    i => "{titles[i]} {tab.count(css(".entries li:nth-child({i + 1}) .earned"))}",
  )
  tab.click("Close")
  found
}

// Reading the map

pub fn open_doors(tab: BrowserTab) -> List<Text> { tab.texts(css(".door.open .tag")) }

pub fn hinted_doors(tab: BrowserTab) -> List<Text> { tab.texts(css(".door.hinted .tag")) }

// The points of a refusal's or a loss's line.
pub fn drawn_path(tab: BrowserTab) -> Text? { tab.attribute(css(".danger-path .casing"), "points") }

// The rooms that the map draws with this class, such as "dusty".
pub fn rooms(tab: BrowserTab, class: Str) -> List<Text> { tab.texts(css(".room.{class} .name")) }

// Reads a transform that begins "translate(X Y)".
pub fn position(tab: BrowserTab, selector: Str) -> (Int, Int) {
  transform = tab.attribute(css(selector), "transform") else panic("it has no transform")
  (numbers, _) = transform.replace("translate(", "").cut(')')
  (x, some(y)) = numbers.cut(' ') else panic("its transform has another form")
  (x.to_int() else panic("not a number"), y.to_int() else panic("not a number"))
}

// The editor

pub fn open_draft(shift: Shift) -> BrowserTab {
  tab = open_tab("/")
  tab.store(:local, "draft", saved_draft(shift))
  tab.click("Make a shift")
  tab
}

pub fn copy_current(tab: BrowserTab) {
  for label in ["Make a shift", "Copy current shift"] { tab.click(label) }
}

// The editor's verdict, as one text.
pub fn told(tab: BrowserTab) -> Text { message(tab).join(" ").trim() }

pub const thinking = "Working out the par… You can go on editing."

pub fn told_at_last(tab: BrowserTab) -> Text {
  expect becomes_true(10s, () => told(tab) != thinking)
  told(tab)
}

pub fn with_par(par: Int) -> Text { "Par {par}. It's ready to play or share." }

pub fn is_held_back(tab: BrowserTab) -> Bool {
  tab.is_disabled("Play") and tab.is_disabled("Share")
}

// What's saved

pub const save_warning = "Your changes couldn't be saved on this device. Dismiss"

pub fn all_saved(tab: BrowserTab) -> List<(Text, Text?)> {
  tab.stored_keys(:local).map(name => (copy name, tab.stored(:local, name)))
}

// The text that's kept under "scores", given its members, such as `"Thin Air":6`.
pub fn saved_scores(members: Str) -> Text { "\{\"fewest_changes\":\{{members}}}" }

pub fn saved_draft(shift: Shift) -> Text {
  "\{\"title\":\"{shift.title}\",\"code\":\"{link.code_of(Design.of(shift).puzzle)}\"}"
}

// Measuring

pub fn holds(outer: BoundingBox, inner: BoundingBox) -> Bool {
  outer.x <= inner.x
    and outer.y <= inner.y
    and inner.x + inner.width <= outer.x + outer.width
    and inner.y + inner.height <= outer.y + outer.height
}

// The kinds of element that hold something wider than themselves.
pub fn too_wide(tab: BrowserTab) -> List<Text> {
  kinds: List<Text> = [
    "html", "header", "nav", "main", "section", "aside", "footer", "dialog", "ul", "li", "p",
    "div[role=group]",
  ]
  kinds.filter(kind => tab.count(css(kind)) > 0 and tab.overflows_horizontally(css(kind)))
}
