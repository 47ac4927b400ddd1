// The made shifts that were played here. Each is saved under its puzzle's name.
import json { Json }
import storage
import ./kept_games
import ./made/check { Made }
import ./made/puzzle { Design }
import ./pick
import ./rules/stars
import ./salvage
import ./saving

data Saved { title: Text, fewest_changes: Int? = none }
Saved is Json { is_saved = true }

// One that can't be read has no design.
pub data Entry { key name: Text, design: Design?, fewest_changes: Int? }

data Win { changes: Int, par: Int }

// These are kept apart, so that they outlast another tab's save of the same entry.
var unsaved_wins = Map<Text, Win>()

pub var entries = read_all()
live other_tabs = storage.watch(pick.made_prefix, on.outside_change: catch_up())

// An entry that has been removed takes its stars with it.
fn catch_up() {
  @unsaved_wins.retain((name, _) => saving.get(name) is not none)
  @entries = read_all()
}

fn read_all() -> List<Entry> {
  saving.names_starting(pick.made_prefix)
    .map(name => Entry {
      name,
      design: design_named(name),
      fewest_changes: read(name)?.fewest_changes,
    })
    .sorted_by(entry => entry.design?.title.lower_ascii() else "")
}

// A damaged score doesn't cost the entry its title.
fn decode(text: Str) -> Saved? {
  if json.try_decode<Saved>(text) is some(whole) { return whole }
  doc = try salvage.parse(text)
  title = try doc.at("title").as_text()
  Saved { title, fewest_changes: salvage.score(doc.at("fewest_changes")) }
}

fn read(name: Str) -> Saved? {
  var saved = try decode(try saving.get(name))
  if @unsaved_wins.get(name) is some(win) {
    saved.fewest_changes = stars.better(saved.fewest_changes, win.par, win.changes)
  }

  saved
}

// Anyone can have edited this, so it can't be played until it has passed the check.
pub fn design_named(name: Str) -> Design? {
  Design { title: (try read(name)).title, puzzle: try pick.puzzle_named(name) }
}

// Lists the shift if it isn't listed. This starts from what's saved now, which another tab may have
// changed. It returns false if the browser wouldn't save the entry.
fn update(made: Made, change: fn(edit Saved)) -> ignorable Bool {
  name = pick.name_of(made.design.puzzle)
  before = read(name)
  var after = copy before else Saved { title: made.design.title }
  change(edit after)
  is_saved = saving.set(name, json.encode(after))
  if is_saved { _ = @unsaved_wins.swap_remove(name) }
  if after != before { @entries = read_all() }
  is_saved
}

pub fn keep_listed(made: Made) {
  update(made, _ => {})
}

pub fn add_or_rename(made: Made) { update(made, it => it.title = made.design.title) }

pub fn record(made: Made, changes: Int) {
  (name, par) = (pick.name_of(made.design.puzzle), made.par)
  best = stars.better(@unsaved_wins.get(name)?.changes, par, changes)
  if update(made, it => it.fewest_changes = stars.better(it.fewest_changes, par, best)) { return }
  @unsaved_wins[name] = Win { changes: best, par }
  saving.warn_again()
}

pub fn remove(name: Str) {
  kept_games.forget(name)
  saving.remove(name)
  catch_up()
}
