// Finds the fewest door changes that complete a shift, by a breadth-first search. It works a little
// at a time, so that the page needn't freeze while it thinks.
import ./station { State, Station }

pub type Answer = solved(doors: List<Size>) | hopeless

data Lead { station: Station, doors: List<Size> }

pub type Search { leads: Deque<Lead>, seen: Set<State> }

// The shift should still be under way.
pub fn Search.new(start: Station) -> Search {
  var search = Search { leads: Deque<Lead>(), seen: Set<State>() }
  search.add(start, [])
  search
}

fn Search.add(edit self, take station: Station, take doors: List<Size>) {
  if @seen.has(station.state) { return }
  @seen.add(station.state)
  @leads.push_back(Lead { station, doors })
}

// Tries every door from the next position, and returns none if there's no answer yet.
pub fn Search.advance(edit self) -> Answer? {
  lead = @leads.pop_front() else return :hopeless
  for door in 0..lead.station.base.doors.size {
    :made(change) = lead.station.switch(door) else continue
    match change.station.status() {
      :complete => return :solved(lead.doors + [door])
      :under_way => @add(change.station, lead.doors + [door])
      :spoiled(_, _) => continue
    }
  }

  none
}

pub fn solve(start: Station) -> Answer {
  var search = Search(start)
  loop {
    if search.advance() is some(answer) { return answer }
  }
}
