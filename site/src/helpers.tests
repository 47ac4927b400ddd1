// Steps and readings that the page tests share.
import test_tabs { BrowserTab, becomes_true, css, open_tab, wait }
import ./cues { Cue }
import ./made/link
import ./made/puzzle { Design }
import ./shifts/shift { Shift }
import ./sound { Speaker }

pub shared type FakeSpeaker { pub heard: List<Cue> = [] }

pub FakeSpeaker is Speaker {
  fn play(edit self, cue: Cue) { @heard.push(cue) }
}

// Presses each door in turn, and lets the crew finish walking.
pub fn press_doors(tab: BrowserTab, letters: Str) {
  for letter in letters.upper_ascii().chars { tab.click("Door {letter}") }
  wait(4s)
}

// Reads a transform that begins "translate(X Y)".
pub fn position(tab: BrowserTab, selector: Str) -> (Int, Int) {
  transform = tab.attribute(css(selector), "transform") else panic("it has no transform")
  (numbers, _) = transform.replace("translate(", "").cut(')')
  (x, some(y)) = numbers.cut(' ') else panic("its transform has another form")
  (x.to_int() else panic("not a number"), y.to_int() else panic("not a number"))
}

// The rooms that the map draws with this class, such as "dusty".
pub fn rooms(tab: BrowserTab, class: Str) -> List<Text> { tab.texts(css(".room.{class} .name")) }

pub fn open_shift(number: Int) -> BrowserTab {
  tab = open_tab("/")
  tab.click("Shift {number}")
  tab
}

pub fn address_of(shift: Shift) -> Text { "/#{link.write(Design.of(shift))}" }

pub fn wait_for_check(tab: BrowserTab) {
  expect becomes_true(10s, () => tab.count(css(".checking")) == 0)
}

// Plays the shift as a made one, by following its link.
pub fn visit_made(tab: BrowserTab, shift: Shift) {
  tab.visit(address_of(shift))
  wait_for_check(tab)
}

// The title, the changes and the par.
pub fn heading(tab: BrowserTab) -> List<Text> { tab.texts(css(".briefing h2, .score dd")) }

pub fn all_saved(tab: BrowserTab) -> List<(Text, Text?)> {
  tab.stored_keys(:local).map(name => (copy name, tab.stored(:local, name)))
}
