import ./check { judged }
import ./edits { Edit }
import ./faults { dusted, emptied, opened, placed, tiny_with }

// What's said of Tiny after these edits.
fn told(changes: [Edit]) -> Text {
  design = tiny_with(changes)
  sentences(judged(design), design.puzzle).join(" ")
}

expect told([]) == "Par 3."
expect told([dusted(0)]) == "This shift can't be won."
expect told([opened(0), opened(1), opened(2)]) == "Doors A, B and C are all open on amber."
expect told([emptied(0), placed(:cook, :hub)]) == "Ume is in vacuum without a suit."

expect told([emptied(3), opened(2)])
  == "Air is about to leave the Hub. It's already lost, since the Greenhouse has no air."

expect told([:remove_room(:greenhouse)])
  == "There's no Greenhouse. Ume's post, the Greenhouse, is missing."
