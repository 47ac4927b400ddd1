// Plays the page at random, beside a plain list of positions that's worked out by the rules' model.
import json
import random
import test_tabs { BrowserTab, css, open_tab, wait }
import ./helpers {
  FakeSpeaker, changes, duties, hinted_doors, message, open_doors, rooms, saved_scores,
}
import ./rules/model { model_changes_left, model_switch, model_verdict }
import ./rules/station { State }
import ./shifts/campaign { shifts }
import ./sound { Speaker }

with test_tabs, Speaker = FakeSpeaker {}

// These are a short shift, one whose crop can be lost, and one that refuses changes.
type Choice = first | third | fourth

type Step =
  | press(Size)
  | take_out(Size)
  | play_to_win
  | undo
  | redo
  | restart
  | hint
  | go_to(Choice)
  | reload

table index_of(choice: Choice) -> Size {
  :first  => 0
  :third  => 2
  :fourth => 3
}

data Position { state: State, doors: List<Size> }

// Undo and Redo move `at` along `line`. `kept` has the lines of the shifts that were left.
data Model {
  index: Size,
  line: List<Position>,
  at: Size = 0,
  best: Map<Text, Int> = Map(),
  kept: Map<Size, List<Position>> = Map(),
}

fn first_position(index: Size) -> Position {
  Position { state: shifts[index].start().state, doors: [] }
}

// The positions that someone would go through who pressed these doors from the shift's start.
fn line_of(index: Size, doors: [Size]) -> List<Position> {
  var fresh = Model { index, line: [first_position(index)] }
  for door in doors { fresh.press(door) }
  fresh.line
}

// What's kept is the changes that stand, unless they win.
fn Model.come_to(edit self, index: Size) {
  is_won = model_verdict(shifts[@index].start().base, @now().state) == :won
  @kept[@index] = if is_won { @line[..1] } else { line_of(@index, @now().doors) }
  @index = index
  @line = @kept.get(index) else [first_position(index)]
  @at = @line.size - 1
}

fn Model.now(self) -> Position { @line[@at] }

fn Model.add(edit self, take position: Position) {
  shift = shifts[@index]
  if model_verdict(shift.start().base, position.state) == :won {
    changes = position.doors.size
    @best[shift.title] = min(changes, @best.get(shift.title) else changes)
  }

  @line = @line[..=@at] + [position]
  @at += 1
}

fn Model.is_going(self) -> Bool {
  model_verdict(shifts[@index].start().base, @now().state) == :going
}

fn Model.press(edit self, door: Size) {
  shift = shifts[@index]
  if not @is_going() { return }
  (state, _) = model_switch(shift.start().base, @now().state, door) else return
  @add(Position { state, doors: @now().doors + [door] })
}

fn Model.take_out(edit self, at: Size) {
  var doors = copy @now().doors
  _ = doors.remove(at)
  line = line_of(@index, doors)
  @add(line[line.size - 1])
}

// The fewest changes that win from here, and the doors that begin such a way.
fn Model.best_doors(self) -> (Int, List<Size>)? {
  start = shifts[@index].start()
  changes_left = model_changes_left(start.base, @now().state)
  left = try changes_left[@now().state]
  doors = List<Size>.filled_by(start.base.doors.size, door => door).filter(door => {
    (next, _) = model_switch(start.base, @now().state, door) else return false
    model_verdict(start.base, next) == :won or changes_left.get(next) == some(some(left - 1))
  })

  (left, doors)
}

fn press(tab: BrowserTab, edit model: Model, door: Size) {
  tab.press(shifts[model.index].plan.doorways[door].letter)
  model.press(door)
}

fn check_hint(tab: BrowserTab, model: Model) {
  tab.press("t")
  wait(1s)
  (hinted, words) = (hinted_doors(tab), message(tab))
  if not model.is_going() {
    expect hinted == [] and tab.is_disabled("Hint")
  } else if model.best_doors() is some((left, doors)) {
    expect doors.any(door => hinted == [shifts[model.index].door_name(door)])
    expect words[0] == "Try door {hinted[0]}."
    expect words[1].starts_with("The best way from here takes {left} more")
  } else {
    expect hinted == [] and words[0] == "There's no way to finish from here."
  }
}

fn take_step(tab: BrowserTab, edit model: Model, step: Step) {
  match step {
    :press(number) => press(tab, edit model, number % shifts[model.index].plan.doorways.size)
    :take_out(number) => {
      doors = copy model.now().doors
      if doors.is_empty() { return }
      at = doors.size - 1 - number % min(doors.size, 20)
      letter = shifts[model.index].door_name(doors[at])
      tab.click("Take out change {at + 1}, door {letter}")
      expect tab.has_text(css(".message"), "Took out door {letter}.")
      model.take_out(at)
    }
    :play_to_win => while model.is_going() {
      (_, doors) = model.best_doors() else break
      press(tab, edit model, doors[0])
    }
    :undo => {
      tab.press("z")
      if model.at > 0 { model.at -= 1 }
    }
    :redo => {
      tab.press("y")
      if model.at + 1 < model.line.size { model.at += 1 }
    }
    :restart => {
      tab.press("r")
      if not model.now().doors.is_empty() { model.add(model.line[0]) }
    }
    :hint => check_hint(tab, model)
    :go_to(choice) => {
      tab.click("Shift {index_of(choice) + 1}")
      if index_of(choice) != model.index { model.come_to(index_of(choice)) }
    }
    :reload => {
      tab.reload()
      model.come_to(model.index)
    }
  }
}

fn flagged(flags: [Bool]) -> List<Int> { List.filled_by(flags.size, i => i).filter(i => flags[i]) }

data Saved { fewest_changes: Map<Text, Int> }
Saved is json.Json

fn check_page(tab: BrowserTab, model: Model) {
  (shift, state) = (shifts[model.index], model.now().state)
  expect tab.texts(css(".briefing h2")) == [shift.title]
  expect changes(tab) == "{model.now().doors.size}"
  letters = model.now().doors.map(door => shift.door_name(door))
  expect tab.texts(css(".changes button")) == letters[max(0, letters.size - 20)..]
  expect open_doors(tab) == flagged(state.open).map(it => shift.door_name(it))
  expect rooms(tab, "dusty") == flagged(state.is_dusty).map(it => shift.room_name(it))
  expect rooms(tab, "airless")
    == flagged(state.has_air.map(it => not it)).map(it => shift.room_name(it))
  expect duties(tab)[..state.crew.size] == state.crew.map(member => {
    place = if member.room == member.post {
      "At work"
    } else {
      "Waiting: {shift.room_name(member.room)}"
    }

    if member.has_suit { "{place}, in a suit" } else { place }
  })

  expect tab.is_enabled("Undo") == (model.at > 0)
  expect tab.is_enabled("Redo") == (model.at + 1 < model.line.size)
  saved = tab.stored(:local, "scores") else saved_scores("")
  expect json.decode<Saved>(saved).fewest_changes == model.best
}

fn play_beside_model(choice: Choice, steps: [Step]) {
  tab = open_tab("/")
  tab.set_frame_rate(4)
  var model = Model { index: 0, line: [first_position(0)] }
  for step in [Step.go_to(choice)] + steps {
    take_step(tab, edit model, step)
    check_page(tab, model)
  }
}

// Most steps are presses, so that a game gets somewhere before it's thrown away.
fn random_steps(seed: u64) -> List<Step> {
  var rng = random.new(seed)
  List.filled_by(40, _ => match rng.below(24) {
    0..=2 => :undo
    3..=4 => :redo
    5..=6 => :hint
    7..=8 => :play_to_win
    9..=10 => :restart
    11 => :go_to(Choice.all[rng.below(3)])
    12 => :reload
    else => :press(rng.below(12))
  })
}

test "the game, its history, the hints and the scores follow the model" {
  set_time_limit(120s)
  seed = each(0..12)
  play_beside_model(Choice.all[seed % 3], random_steps(u64(seed)))
}

test "the kept games follow the model, when the player comes and goes after every few steps" {
  set_time_limit(120s)
  seed = each(12..18)
  comings: List<Step> = [:reload, :go_to(:third), :go_to(:first), :go_to(:fourth)]
  var steps = List<Step>()
  for i, step in random_steps(u64(seed)).filter(it => it != :hint) {
    steps.push(step)
    if i % 2 == 1 { steps.push(comings[i / 2 % comings.size]) }
  }

  play_beside_model(:first, steps)
}

test "taking changes out follows the model, among all the other steps" {
  set_time_limit(120s)
  seed = each(18..27)
  var rng = random.new(u64(seed)), steps = List<Step>()
  for step in random_steps(u64(seed)).filter(it => it != :hint) {
    steps.push(step)
    if step == :play_to_win or rng.below(4) == 0 { steps.push(:take_out(rng.below(20))) }
  }

  play_beside_model(Choice.all[seed % 3], steps)
}

test "hints are right after a refusal, a detour, an Undo and a win" {
  play_beside_model(:fourth, [
    :press(2), :hint, :press(0), :press(3), :hint, :undo, :hint, :play_to_win, :hint,
  ])
}

test "hints are right after a dead end, a loss and a restart" {
  play_beside_model(:third, [
    :press(3), :hint, :press(2), :press(1), :hint, :restart, :press(4), :hint,
  ])
}
