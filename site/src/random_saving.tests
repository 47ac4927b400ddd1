// Several tabs are used at random while the storage fills and is freed, beside a model of what
// should be saved, and of what each tab should have.
import random
import test_tabs { BrowserTab, css, open_tab, role }
import ./helpers { FakeSpeaker, saved_draft, stars_for, type_keys, wait_for_check }
import ./shifts/samples { tiny }
import ./sound { Speaker }

with test_tabs, Speaker = FakeSpeaker {}

const tab_count = 3

// Pressing the spare door twice wastes two changes. The made shift is the draft's.
table Goal | number: Int | spare: Str | solution: Str {
  first    | 1           | "b"        | "cad"
  second   | 2           | "a"        | "aedbce"
  made     | 0           | "b"        | "acb"
}

type Step =
  | fill_or_free
  | win(Goal, stars: Int)
  | play_made
  | remove_made
  | retitle_draft(Text)
  | reload

// The made shift is listed if it has a key here, even with no stars.
data Holding { stars: Map<Goal, Int> = Map(), draft: Text? = none }

fn Holding.stars_of(self, goal: Goal) -> Int { @stars.get(goal) else 0 }

data Model { is_full: Bool = false, saved: Holding = Holding {}, unsaved: List<Holding> }

fn Model.stars_in(self, who: Size, goal: Goal) -> Int {
  max(@saved.stars_of(goal), @unsaved[who].stars_of(goal))
}

fn Model.lists_made(self, who: Size) -> Bool {
  @saved.stars.has(:made) or @unsaved[who].stars.has(:made)
}

fn Model.draft_in(self, who: Size) -> Text { @unsaved[who].draft else @saved.draft else tiny.title }

fn Model.play(edit self, who: Size, goal: Goal, stars: Int) {
  @unsaved[who].stars[goal] = max(stars, @stars_in(who, goal))
  if @is_full { return }
  for other in Goal.all {
    if (other == :made) == (goal == :made) { @saved.stars[other] = @stars_in(who, other) }
  }
}

// Other tabs only hear of it if the entry had been saved.
fn Model.remove_made(edit self, who: Size) {
  was_saved = @saved.stars.swap_remove(:made) is not none
  for i in 0..tab_count {
    if was_saved or i == who { _ = @unsaved[i].stars.swap_remove(:made) }
  }
}

fn Model.retitle_draft(edit self, who: Size, title: Text) {
  if @is_full {
    @unsaved[who].draft = title
  } else {
    @saved.draft = title
    for edit holding in @unsaved { holding.draft = none }
  }
}

fn pick(tab: BrowserTab, goal: Goal) {
  if goal != :made { return tab.click("Shift {goal.number}") }
  for label in ["Make a shift", "Play"] { tab.click(label) }
}

fn take_step(tabs: [BrowserTab], edit model: Model, who: Size, step: Step) {
  tab = tabs[who]
  match step {
    :fill_or_free => {
      model.is_full = not model.is_full
      for it in tabs { it.set_storage_full(model.is_full) }
    }
    :win(goal, stars) => {
      pick(tab, goal)
      type_keys(tab, "r{goal.spare.repeat(6 - 2 * stars)}{goal.solution}")
      expect tab.has_text(css(".message"), "The shift is complete.")
      model.play(who, goal, stars)
      if model.saved.stars_of(goal) < stars { expect tab.count(role(:alert)) == 1 }
    }
    :play_made => {
      pick(tab, :made)
      model.play(who, :made, 0)
    }
    :remove_made => if model.lists_made(who) {
      tab.click("My shifts")
      tab.click(css(".entries .icon"))
      tab.click("Remove")
      tab.click(css("dialog footer button"))
      model.remove_made(who)
    }
    :retitle_draft(title) => {
      tab.click("Make a shift")
      tab.type("Title", title)
      model.retitle_draft(who, title)
    }
    :reload => {
      tab.reload()
      wait_for_check(tab)
      model.unsaved[who] = Holding {}
    }
  }

  if tab.count(role(:alert)) > 0 {
    expect model.is_full
    tab.click("Dismiss")
  }
}

fn check_tab(tab: BrowserTab, model: Model, who: Size) {
  for goal in [Goal.first, :second] {
    expect stars_for(tab, goal.number) == model.stars_in(who, goal)
  }

  tab.click("My shifts")
  expect (tab.count(css(".entries li")) == 1) == model.lists_made(who)
  expect tab.count(css(".entries .earned")) == model.stars_in(who, :made)
  tab.click(css("dialog footer button"))
  if tab.count(css(".editor")) == 0 { tab.click("Make a shift") }
  expect tab.value("Title") == model.draft_in(who)
}

fn random_step(edit rng: random.Rng, number: Int) -> Step {
  match rng.below(14) {
    0..=2 => :fill_or_free
    3..=7 => :win(Goal.all[rng.below(Goal.all.size)], 1 + rng.below(3))
    8..=9 => :play_made
    10 => :remove_made
    11..=12 => :retitle_draft("{number}")
    else => :reload
  }
}

test "what's done while the browser can save is saved and shared, whatever failed before" {
  set_time_limit(120s)
  var rng = random.new(u64(each(0..10)))
  var model = Model { unsaved: List.filled(tab_count, Holding {}) }
  tabs = List.filled_by(tab_count, _ => open_tab("/"))
  tabs[0].store(:local, "draft", saved_draft(tiny))
  for tab in tabs { tab.set_frame_rate(4) }
  for number in 0..24 {
    take_step(tabs, edit model, rng.below(tab_count), random_step(edit rng, number))
    for who, tab in tabs { check_tab(tab, model, who) }
  }

  for who, tab in tabs {
    take_step(tabs, edit model, who, :reload)
    check_tab(tab, model, who)
  }
}
