// Says in words what the last change did.
import ./events { Element, Event, Flow, Removal, Report, Setback }
import ./rules/solver
import ./rules/station { Exposure, Station }
import ./shifts/shift { Shift }

pub type Tone = calm | alarm | success

pub data Message { tone: Tone = :calm, headline: Text, detail: Text }

const picked_up = "Your game was picked up where you left it."
const completed = "The shift is complete."

pub fn tell(shift: Shift, station: Station, event: Event) -> Message {
  setback = event.aftermath(station).setback
  if setback is some(:loss(flow)) { return loss(shift, flow, event) }
  match event {
    :began => Message {
      headline: "Press a door to open or shut it.",
      detail: "Get everyone to their post, with the greenhouse sealed and clean.",
    }
    :resumed(_) => Message { headline: picked_up, detail: standing(station) }
    :undone => Message { headline: "Undone.", detail: standing(station) }
    :thinking => Message { headline: "Thinking…", detail: "Mission control is trying every door." }
    :hinted(door, changes_left) => Message {
      headline: "Try door {shift.door_name(door)}.",
      detail: "The best way from here takes {changes_left.with_noun("more change", "more changes")}.",
    }
    :stuck => Message {
      tone: :alarm,
      headline: "There's no way to finish from here.",
      detail: "Undo a change or two, and ask again.",
    }
    :gave_up => Message {
      headline: "Mission control gave up.",
      detail: "It tried {solver.most_positions.with_commas()} positions. There may still be a way, so play on or undo, and ask again.",
    }
    :refused(door, exposure) => refusal(shift, door, exposure)
    :took_out(removal) => removal_news(shift, station, removal, setback)
    :changed(report) => Message {
      tone: if station.status() == :complete { :success } else { :calm },
      headline: door_news(shift, station, report),
      detail: effects(shift, station, report),
    }
  }
}

fn standing(station: Station) -> Text {
  crew = station.state.crew
  "At work: {crew.count(member => member.is_at_post())} of {crew.size}."
}

fn refusal(shift: Shift, door: Size, exposure: Exposure) -> Message {
  names: List<Text> = exposure.members.map(member => shift.crew[member].person.called)
  lack = if names.size == 1 { "has no suit" } else { "have no suits" }
  Message {
    tone: :alarm,
    headline: "Door {shift.door_name(door)} refused: {listed(names)} {lack}.",
    detail: "Vacuum would spread {route_text(shift, exposure.route)}. Nothing has changed.",
  }
}

// A loss takes the headline, so the event's own news comes after the path.
fn loss(shift: Shift, flow: Flow, event: Event) -> Message {
  culprit = if flow.element == :dust { "Dust" } else { "Vacuum" }
  news: List<Text> = match event {
    :resumed(_) => [picked_up]
    :took_out(removal) => [took_out(shift, removal)] + left_out(shift, removal, :loss(flow))
    else => []
  }

  Message {
    tone: :alarm,
    headline: "The crop is lost.",
    detail: (["{culprit} spread {route_text(shift, flow.route)}."] + news).join(" "),
  }
}

fn took_out(shift: Shift, removal: Removal) -> Text {
  "Took out door {shift.door_name(removal.door)}."
}

fn removal_news(shift: Shift, station: Station, removal: Removal, setback: Setback?) -> Message {
  (headline, notes) = (took_out(shift, removal), left_out(shift, removal, setback))
  if station.status() == :complete {
    return Message { tone: :success, headline, detail: (notes + [completed]).join(" ") }
  }

  if notes.is_empty() { return Message { headline, detail: standing(station) } }
  Message { tone: :alarm, headline, detail: notes.join(" ") }
}

fn left_out(shift: Shift, removal: Removal, setback: Setback?) -> List<Text> {
  var notes = List<Text>()
  if not removal.refused.is_empty() {
    members = Set.of(removal.exposed).keys().sorted()
    names: List<Text> = members.map(member => shift.crew[member].person.called)
    lack = if names.size == 1 { "had no suit" } else { "had no suits" }
    notes.push("Left out {doors_text(shift, removal.refused)}, refused as {listed(names)} {lack}.")
  }

  if setback is some(:refusal(_, exposure)) {
    notes.push("Vacuum would spread {route_text(shift, exposure.route)}.")
  }

  if not removal.too_late.is_empty() {
    notes.push("Left out {doors_text(shift, removal.too_late)}, which came after the end.")
  }

  notes
}

// Each door is named once, however often it was pressed, to keep the message short.
fn doors_text(shift: Shift, presses: [Size]) -> Text {
  names = Set.of(presses).keys().map(door => shift.door_name(door))
  doors = if names.size == 1 { "door {names[0]}" } else { "doors {listed(names)}" }
  if names.size == presses.size { doors } else { "{presses.size} changes of {doors}" }
}

fn route_text(shift: Shift, route: [Int]) -> Text {
  route.map(room => shift.room_name(room)).join(" → ")
}

fn door_news(shift: Shift, station: Station, report: Report) -> Text {
  door = "Door {shift.door_name(report.door)}"
  slammed = report.slammed(station).map(other => shift.door_name(other))
  if not station.state.open[report.door] { return "{door} shut." }
  if slammed.is_empty() {
    "{door} opened."
  } else {
    "{door} opened, and slammed {listed(slammed)}."
  }
}

fn effects(shift: Shift, station: Station, report: Report) -> Text {
  flows = report.flows(station)
  var sentences = List<Text>()
  for element in Element.all {
    rooms = flows
      .filter(flow => flow.element == element)
      .map(flow => "the {shift.room_name(flow.room())}")
    if not rooms.is_empty() { sentences.push("{verb_for(element)} {listed(rooms)}.") }
  }

  sentences.append(crew_news(shift, station, report))
  if station.status() == :complete {
    sentences.push(completed)
  } else if station.state.crew.all(member => member.is_at_post()) {
    sentences.push("Now seal the greenhouse.")
  }

  sentences.join(" ")
}

table verb_for(element: Element) -> Str {
  :air    => "Air filled"
  :vacuum => "Vacuum emptied"
  :dust   => "Dust got into"
}

fn crew_news(shift: Shift, station: Station, report: Report) -> List<Text> {
  var arrivals = Map<Int, List<Text>>(), suited = List<Text>()
  for i, member in station.state.crew {
    name = shift.crew[i].person.called
    if member.room != report.before.crew[i].room {
      arrivals.get_or_insert(member.room, []).push(name)
    }

    if member.has_suit and not report.before.crew[i].has_suit { suited.push(name) }
  }

  var news = arrivals.map((room, names) => "{listed(names)} walked to the {shift.room_name(room)}.")
  if news.is_empty() { news.push("Nobody moved.") }
  if not suited.is_empty() { news.push("{listed(suited)} suited up.") }
  news
}

pub fn listed(items: [Text]) -> Text {
  if items.size < 2 { return items.join("") }
  "{items[..items.size - 1].join(", ")} and {items[items.size - 1]}"
}
