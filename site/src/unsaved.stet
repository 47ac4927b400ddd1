// All that the browser has refused to save. The tab holds it, until a reload at the latest, and
// warns the player.
//
// A text is held until it's saved or removed, or until another tab saves a later one. A win has to
// outlast that, so it's held apart from the text that it was refused in, and joined to whatever
// score is saved. It goes when this tab next saves that text, or when any tab removes its entry.
// The 13 shifts' scores are one text, so a win in any of them saves the others' too.
import storage
import ./pick
import ./rules/stars
import ./scores { Scores }

// `replaces` is the text that the browser had when it refused this one.
data Held { text: Text, replaces: Text? }

var texts = Map<Text, Held>()

// These are under each shift's saved name, whether it's one of the 13 or a made one.
var wins = Scores {}

// A name is only warned of once, until it has been saved or this has gone up.
var warning_round = 0

// Otherwise a text that was overtaken would come back if the other tab undid its change.
live other_texts = storage.watch("", on.outside_change: @texts.retain(is_newest))
live other_entries = storage.watch(pick.made_prefix, on.outside_change: drop_removed_wins())

// If the saved text has changed since, another tab has written it later than this one did.
fn is_newest(name: Text, held: Held) -> Bool { held.replaces == Storage.get(:local, name) }

pub fn text(name: Str) -> Text? {
  held = try @texts.get(name)
  if is_newest(name, held) { held.text } else { none }
}

pub fn names() -> List<Text> { @texts.keys() }

pub fn hold_text(name: Str, refused: Str) {
  @texts[name] = Held { text: refused, replaces: Storage.get(:local, name) }
}

// Holds a win, and then tries `save`, which writes the score that's been joined to it. Each win
// that fails is warned of, even if the last warning was dismissed.
pub fn hold_win(saved_name: Str, par: Int, changes: Int, save: fn() -> Bool) {
  @wins.keep_best(saved_name, par, changes)
  if not save() { @warning_round += 1 }
}

// Joins the wins to the 13 shifts' saved scores, and below, to a made shift's.
pub fn join_scores(saved: Scores) -> Scores { saved.with_wins(@wins) }

pub fn join_score(saved: Int?, saved_name: Str, par: Int) -> Int? {
  stars.better(saved, par, @wins.best(saved_name, par) else return saved)
}

// The text of this name has been saved or removed, so the wins that belong in it go too.
pub fn drop(name: Str) {
  _ = @texts.swap_remove(name)
  @wins.fewest_changes.retain((shift, _) => text_name(shift) != name)
}

// The name of the text that has this shift's score.
fn text_name(saved_name: Str) -> Text {
  if is_made(saved_name) { saved_name } else { scores.name }
}

fn is_made(saved_name: Str) -> Bool { saved_name.starts_with(pick.made_prefix) }

fn drop_removed_wins() {
  @wins.fewest_changes.retain(
    (name, _) => not is_made(name)
      or text(name) is not none
      or Storage.get(:local, name) is not none
  )
}

// This has no markup of its own. Only a `storage.slot` can raise the warning that the browser can't
// save, and only a view can have one for each key. So each text that's held gets a second try here.
pub view Warnings() {
  for name, _ in @texts key (name, @warning_round) { <Warning name={name}/> }
}

view Warning(name: Str) {
  live slot = storage.slot(name, "", from_text: read_plainly, to_text: write_plainly)

  task warn {
    restart on @texts.get(name)

    try_again(@slot, name)
  }
}

fn read_plainly(saved: Str) -> Text? { saved }

fn write_plainly(value: Text) -> Text { value }

fn try_again(slot: storage.slot<Text>, name: Str) {
  slot.set(text(name) else return)
  if not slot.has_failed { _ = @texts.swap_remove(name) }
}
