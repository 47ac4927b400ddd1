// The made shifts that were played here. Each is saved under its puzzle's name.
import json { Json }
import storage
import ./kept_games
import ./made/check { Made }
import ./made/puzzle { Design }
import ./pick
import ./rules/stars
import ./salvage
import ./saving
import ./unsaved

data Saved { title: Text, fewest_changes: Int? = none }
Saved is Json { is_saved = true }

// One that can't be read has no design.
pub data Entry { key name: Text, design: Design?, fewest_changes: Int? }

// A score can only be judged once its shift's par has been worked out.
pub fn Entry.stars(self, par: Int) -> Int {
  best = stars.believed(unsaved.join_score(@fewest_changes, @name, par), par) else return 0
  stars.earned(best, par)
}

pub var entries = read_all()
live other_tabs = storage.watch(pick.made_prefix, on.outside_change: @entries = read_all())

fn read_all() -> List<Entry> {
  saving.names_starting(pick.made_prefix)
    .map(name => Entry {
      name,
      design: design_named(name),
      fewest_changes: read(name)?.fewest_changes,
    })
    .sorted_by(entry => entry.design?.title.lower_ascii() else "")
}

// A damaged score doesn't cost the entry its title.
fn read(name: Str) -> Saved? {
  text = try saving.get(name)
  if json.try_decode<Saved>(text) is some(whole) { return whole }
  doc = try salvage.parse(text)
  title = try doc.at("title").as_text()
  Saved { title, fewest_changes: salvage.score(doc.at("fewest_changes")) }
}

// Anyone can have edited this, so it can't be played until it has passed the check.
pub fn design_named(name: Str) -> Design? {
  Design { title: (try read(name)).title, puzzle: try pick.puzzle_named(name) }
}

fn Saved.join_win(edit self, made: Made) {
  @fewest_changes = unsaved.join_score(@fewest_changes, pick.name_of(made.design.puzzle), made.par)
}

// Lists the shift, with no stars, if it isn't listed. This starts from what's saved now, which
// another tab may have changed. It returns false if the browser wouldn't save the entry.
fn update(made: Made, change: fn(edit Saved)) -> ignorable Bool {
  name = pick.name_of(made.design.puzzle)
  before = read(name)
  var after = copy before else Saved { title: made.design.title }
  if before is not none { after.join_win(made) }
  change(edit after)
  is_saved = saving.set(name, json.encode(after))
  if after != before { @entries = read_all() }
  is_saved
}

pub fn keep_listed(made: Made) {
  update(made, _ => {})
}

pub fn add_or_rename(made: Made) { update(made, it => it.title = made.design.title) }

pub fn save_score(made: Made) -> Bool { update(made, it => it.join_win(made)) }

pub fn remove(name: Str) {
  kept_games.forget(name)
  saving.remove(name)
  @entries = read_all()
}
