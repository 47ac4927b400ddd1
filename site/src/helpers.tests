// Steps and readings that the page tests share.
import test_tabs { BrowserTab, css, open_tab, wait }
import ./cues { Cue }
import ./sound { Speaker }

pub shared type FakeSpeaker { pub heard: List<Cue> = [] }

pub FakeSpeaker is Speaker {
  fn play(edit self, cue: Cue) { @heard.push(cue) }
}

// Presses each door in turn, and lets the crew finish walking.
pub fn press_doors(tab: BrowserTab, letters: Str) {
  for letter in letters.upper_ascii().chars { tab.click("Door {letter}") }
  wait(4s)
}

// Reads a transform that begins "translate(X Y)".
pub fn position(tab: BrowserTab, selector: Str) -> (Int, Int) {
  transform = tab.attribute(css(selector), "transform") else panic("it has no transform")
  (numbers, _) = transform.replace("translate(", "").cut(')')
  (x, some(y)) = numbers.cut(' ') else panic("its transform has another form")
  (x.to_int() else panic("not a number"), y.to_int() else panic("not a number"))
}

// The rooms that the map draws with this class, such as "dusty".
pub fn rooms(tab: BrowserTab, class: Str) -> List<Text> { tab.texts(css(".room.{class} .name")) }

pub fn open_shift(number: Int) -> BrowserTab {
  tab = open_tab("/")
  tab.click("Shift {number}")
  tab
}
