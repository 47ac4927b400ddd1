// Several tabs are used at random while the storage fills and is freed, beside a model of what
// should be saved, and of what each tab should have.
import random
import test_tabs { BrowserTab, css, open_tab, role }
import ./helpers { FakeSpeaker }
import ./progress { stars_for }
import ./shifts/campaign { solutions }
import ./sound { Speaker }

with test_tabs, Speaker = FakeSpeaker {}

const tab_count = 3

// Pressing a door twice wastes two changes, so none, one or two of these earn 3, 2 or 1 stars.
table Goal | number: Int | waste: Str {
  first    | 1           | "bb"
  second   | 2           | "aa"
  third    | 3           | "aa"
}

type Step = fill_or_free | win(Goal, stars: Int) | retitle_draft(Text) | reload

data Holding { stars: Map<Goal, Int> = Map(), draft: Text? = none }

fn Holding.stars_of(self, goal: Goal) -> Int { @stars.get(goal) else 0 }

data Model { is_full: Bool = false, saved: Holding = Holding {}, unsaved: List<Holding> }

fn Model.stars_in(self, who: Size, goal: Goal) -> Int {
  max(@saved.stars_of(goal), @unsaved[who].stars_of(goal))
}

fn Model.draft_in(self, who: Size) -> Text { @unsaved[who].draft else @saved.draft else "" }

fn Model.win(edit self, who: Size, goal: Goal, stars: Int) {
  @unsaved[who].stars[goal] = max(stars, @stars_in(who, goal))
  if @is_full { return }
  for other in Goal.all { @saved.stars[other] = @stars_in(who, other) }
}

fn Model.retitle_draft(edit self, who: Size, title: Text) {
  if @is_full {
    @unsaved[who].draft = title
  } else {
    @saved.draft = title
    for edit holding in @unsaved { holding.draft = none }
  }
}

fn take_step(tabs: [BrowserTab], edit model: Model, who: Size, step: Step) {
  tab = tabs[who]
  match step {
    :fill_or_free => {
      model.is_full = not model.is_full
      for it in tabs { it.set_storage_full(model.is_full) }
    }
    :win(goal, stars) => {
      tab.click("Shift {goal.number}")
      for key in "r{goal.waste.repeat(3 - stars)}{solutions[goal.number - 1]}".chars {
        tab.press("{key}")
      }

      model.win(who, goal, stars)
      if model.saved.stars_of(goal) < stars { expect tab.count(role(:alert)) == 1 }
    }
    :retitle_draft(title) => {
      tab.click("Make a shift")
      tab.type("Title", title)
      model.retitle_draft(who, title)
    }
    :reload => {
      tab.reload()
      model.unsaved[who] = Holding {}
    }
  }

  if tab.count(role(:alert)) > 0 {
    expect model.is_full
    tab.click("Dismiss")
  }
}

fn check_tab(tab: BrowserTab, model: Model, who: Size) {
  for goal in Goal.all {
    expect stars_for(tab, goal.number) == model.stars_in(who, goal)
  }

  if tab.count(css(".editor")) == 0 { tab.click("Make a shift") }
  expect tab.value("Title") == model.draft_in(who)
}

fn random_step(edit rng: random.Rng, number: Int) -> Step {
  match rng.below(10) {
    0..=2 => :fill_or_free
    3..=6 => :win(Goal.all[rng.below(Goal.all.size)], 1 + rng.below(3))
    7..=8 => :retitle_draft("{number}")
    else => :reload
  }
}

test "what's done while the browser can save is saved and shared, whatever failed before" {
  set_time_limit(120s)
  var rng = random.new(u64(each(0..10)))
  var model = Model { unsaved: List.filled(tab_count, Holding {}) }
  tabs = List.filled_by(tab_count, _ => open_tab("/"))
  for tab in tabs { tab.set_frame_rate(4) }
  for number in 0..24 {
    take_step(tabs, edit model, rng.below(tab_count), random_step(edit rng, number))
    for who, tab in tabs { check_tab(tab, model, who) }
  }

  for who, tab in tabs {
    take_step(tabs, edit model, who, :reload)
    check_tab(tab, model, who)
  }
}
