// The shift that's being made. The browser keeps it, and every tab has the same one.
import json { Json }
import extra/undo
import ../checker
import ../made/edits { Edit }
import ../made/link
import ../made/puzzle { Design, Gap, Gate, Puzzle, sides }
import ../saving
import ./spots { Spot }

data Saved { title: Text = "", code: Text = "" }
Saved is Json { is_saved = true }

live stored =
  saving.setting("draft", Saved {}, json.try_decode<Saved>, on.outside_change: forget_history())

var history = undo.History<Design>.new(max_steps: Size.largest())

// Whether the last step is some typing in the title that may go on.
var is_typing = false

var last_chosen: Spot? = none

pub live puzzle = link.from_code(@stored.value.code) else Puzzle()
pub live design = Design { title: @stored.value.title, puzzle: @puzzle }
pub live plan = @puzzle.plan()
pub live verdict = checker.verdict(@design)
pub live can_undo = @history.can_undo()
pub live can_redo = @history.can_redo()
pub live all_spots = spots.of(@puzzle).keys()

// An edit or an Undo may have taken away the spot that was chosen.
pub live chosen = @all_spots.first_where(spot => spot == @last_chosen)

fn save(next: Design) {
  @is_typing = false
  @stored.save(Saved { title: next.title, code: link.code_of(next.puzzle) })
}

// Otherwise Undo would wipe another tab's work.
fn forget_history() {
  @history.clear()
  @is_typing = false
}

pub fn replace_with(next: Design) {
  if next != @design { @history.record(@design) }
  save(next)
}

pub fn clear() { replace_with(Design { title: "", puzzle: Puzzle() }) }

// This does nothing if the edit would break a limit.
pub fn make(change: Edit) {
  next = edits.apply(@puzzle, change) else return
  if change is :put_room(site) { @last_chosen = :room(site.room.place) }
  replace_with(Design { ..@design, puzzle: next })
}

pub fn retitle(title: Str) {
  if not @is_typing { @history.record(@design) }
  save(Design { title, puzzle: @puzzle })
  @is_typing = true
}

pub fn end_typing() { @is_typing = false }

pub fn step_back() {
  var shown = copy @design
  if @history.undo(edit shown) { save(shown) }
}

pub fn step_forward() {
  var shown = copy @design
  if @history.redo(edit shown) { save(shown) }
}

// Choosing a gap that has no door gives it one.
pub fn choose(spot: Spot) {
  @last_chosen = spot
  if spot is :gap(gap) and door_in(gap) is none { make(:put_door(Gate { gap })) }
  Window.focus("inspector")
}

pub fn focus_map() { Window.focus("spot-{(@chosen else @all_spots[0]).id()}") }

pub fn door_in(gap: Gap) -> Size? { @puzzle.gates.find_where(gate => gate.gap == gap) }

pub fn has_space_for_door(gap: Gap) -> Bool {
  edits.apply(@puzzle, :put_door(Gate { gap })) is not none
}

pub fn rooms_beside(gap: Gap) -> Text {
  (first, second) = sides(@puzzle.sites, gap) else panic("a gap isn't between two rooms")
  "{@plan.rooms[first].place.title} to {@plan.rooms[second].place.title}"
}
