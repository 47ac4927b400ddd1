import ../shifts/campaign { shifts }
import ../shifts/samples { tiny }
import ./faults { random_puzzle }

// This was worked out apart from the code here. Links like it have been sent, and have to last.
pub const tiny_link = "shift=VGlueQ.UQAASEQAS4gAR1UA.AAAEAQAEAQAF.S1EAR1EA.end"

expect write(Design.of(tiny)) == tiny_link and read(tiny_link) == :design(Design.of(tiny))

test "any design comes back from its link" (seed: u64, title: Text) {
  design = Design { title, puzzle: random_puzzle(seed) }
  expect read(write(design)) == :design(design)
}

test "a link that's cut anywhere in its shift is known to be cut short" {
  for shift in shifts {
    text = write(Design.of(shift))
    for size in opening.size..text.size { expect read(text[..size]) == :cut_short }
  }
}

test "a damaged link is refused, unless it's exactly the link of another design" (
  seed: u64,
  at: Size,
  mark: u8,
) {
  text = write(Design { title: "Tomás", puzzle: random_puzzle(seed) })
  cut = at % text.size
  for middle in ["", "{Char(mark % 128)}", "{Char(mark % 128)}{text[cut..=cut]}"] {
    damaged = "{text[..cut]}{middle}{text[cut + 1..]}"
    if read(damaged) is :design(other) { expect write(other) == damaged }
  }
}

expect read("shift=nonsense.end") == :unreadable and read("other") == :unreadable
expect read(tiny_link.replace("VGlueQ", "_w")) == :unreadable
