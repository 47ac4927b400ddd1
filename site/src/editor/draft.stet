// The shift that's being made. The browser keeps it, and every tab has the same one.
import extra/undo
import json { Json }
import storage
import ../checker
import ../made/link
import ../made/puzzle { Design, Puzzle }

data Saved { title: Text = "", code: Text = "" }
Saved is Json

live slot = storage.slot("draft", Saved {}, on.outside_change: forget_history())

var history = undo.History<Design>.new(max_steps: Size.largest())

// Whether the last step is some typing in the title that may go on.
var is_typing = false

pub live puzzle = link.from_code(@slot.value.code) else Puzzle()
pub live design = Design { title: @slot.value.title, puzzle: @puzzle }
pub live plan = @puzzle.plan()
pub live verdict = checker.verdict(@design)
pub live can_undo = @history.can_undo()
pub live can_redo = @history.can_redo()

fn save(next: Design) {
  @is_typing = false
  @slot.set(Saved { title: next.title, code: link.code_of(next.puzzle) })
}

// Otherwise Undo would wipe another tab's work.
fn forget_history() {
  @history.clear()
  @is_typing = false
}

pub fn replace_with(next: Design) {
  if next == @design { return }
  @history.record(@design)
  save(next)
}

pub fn clear() { replace_with(Design { title: "", puzzle: Puzzle() }) }

pub fn retitle(title: Str) {
  if not @is_typing { @history.record(@design) }
  save(Design { title, puzzle: @puzzle })
  @is_typing = true
}

pub fn end_typing() { @is_typing = false }

pub fn step_back() {
  var shown = copy @design
  if @history.undo(edit shown) { save(shown) }
}

pub fn step_forward() {
  var shown = copy @design
  if @history.redo(edit shown) { save(shown) }
}
