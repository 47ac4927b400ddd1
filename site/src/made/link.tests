import ../shifts/campaign { shifts }
import ../shifts/samples { tiny }
import ./faults { random_puzzle }

// This was worked out apart from the code here. Links like it have been sent, and have to last.
pub const tiny_link = "shift=VGlueQ.UQAASEQAS4gAR1UA.AAAEAQAEAQAF.S1EAR1EA.end"

expect write(Design.of(tiny)) == tiny_link and read(tiny_link) == :design(Design.of(tiny))

test "any design comes back from its link" (seed: u64, title: Text) {
  design = Design { title, puzzle: random_puzzle(seed) }
  expect read(write(design)) == :design(design)
}

test "a link that's cut anywhere in its shift is known to be cut short" {
  for shift in shifts {
    text = write(Design.of(shift))
    for size in opening.size..text.size { expect read(text[..size]) == :cut_short }
  }
}

const marks = ".,;:!?)]"

fn run_of(picks: [u8]) -> Text { picks.map(at => marks[at % 8..=at % 8]).join("") }

test "only punctuation may follow a whole link" (
  seed: u64,
  title: Text,
  picks: List<u8>,
  other: Text,
) {
  design = Design { title, puzzle: random_puzzle(seed) }
  (text, run) = (write(design), run_of(picks))
  expect read("{text}{run}") == :design(design)
  if other.bytes.all(mark => marks.bytes.has(mark)) { return }
  for after in ["{other}{run}", "{run}{other}", "{run}{other}.end", "{run}.end", "{run}{text}"] {
    expect read("{text}{after}") == :unreadable
  }
}

// The second title's base64 begins with "end".
test "a link that's cut never opens, whatever punctuation follows" (seed: u64, picks: List<u8>) {
  for title in ["Tiny", "zw@", ""] {
    text = write(Design { title, puzzle: random_puzzle(seed) })
    for size in opening.size..text.size {
      expect read("{text[..size]}{run_of(picks)}") == :cut_short
    }
  }
}

test "a damaged link is refused, unless it's exactly the link of another design" (
  seed: u64,
  at: Size,
  mark: u8,
) {
  text = write(Design { title: "Tomás", puzzle: random_puzzle(seed) })
  cut = at % text.size
  for middle in ["", "{Char(mark % 128)}", "{Char(mark % 128)}{text[cut..=cut]}"] {
    damaged = "{text[..cut]}{middle}{text[cut + 1..]}"
    if read(damaged) is :design(other) { expect write(other) == damaged }
  }
}

expect read("shift=nonsense.end") == :unreadable and read("other") == :unreadable
expect read(tiny_link.replace("VGlueQ", "_w")) == :unreadable
