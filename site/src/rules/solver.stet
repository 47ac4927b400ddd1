// Finds the fewest door changes that complete a shift, by a breadth-first search. It works a little
// at a time, so that the page needn't freeze while it thinks.
import ./station { State, Station }
import ./ways { after, played, wins }

part proofs/solver

pub const most_positions = 20_000

// A search looks at this many positions before it lets the page draw.
const positions_per_slice = 40

pub type Answer = solved(doors: List<Size>) | hopeless

// A way that's given wins, and no shorter one does. If none is given, none wins.
pub spec fn is_right(start: Station, answer: Answer) -> Bool {
  match answer {
    :solved(doors) => wins(start, doors) and every other: List<Size> {
      if wins(start, other) { other.size >= doors.size }
    }
    :hopeless => every other: List<Size> { not wins(start, other) }
  }
}

data Lead { station: Station, doors: List<Size> }

// `seen` has the number of changes that it took to get to each position.
pub type Search {
  pub readonly start: Station,
  leads: Deque<Lead>,
  seen: Map<State, Int>,
  positions_tried: Int = 0,
}
  claim is_sound(@start, @leads.items(), @seen)
  claim is_in_order(@leads.items(), @seen)
  claim misses_nothing(@start, @leads.items(), @seen)

pub fn Search.new(start: Station) -> Search {
  require start.status() == :under_way
  claim result.start == start

  var leads = Deque<Lead>(), seen = Map<State, Int>()
  leads.push_back(Lead { station: start, doors: [] })
  seen[start.state] = 0
  Search { start, leads, seen }
}

// Tries every door from the next position, and returns none if there's no answer yet.
fn Search.advance(edit self) -> Answer? {
  claim @start == old @start
  claim if result is some(answer) { is_right(@start, answer) }

  prove every other: List<Size> {
    if wins(@start, other) {
      @leads.items().size > 0 and other.size > @leads.items()[0].doors.size
    }
  } by {
    nothing_shorter_wins(@start, @leads.items(), @seen, other)
  }

  lead = copy @leads.first() else return :hopeless
  for door in 0..lead.station.base.doors.size {
    invariant @start == old @start
    invariant @leads.items().size > 0 and @leads.items()[0] == lead
    invariant is_sound(@start, @leads.items(), @seen)
    invariant is_in_order(@leads.items(), @seen)
    invariant misses_nothing(@start, @leads.items(), @seen)
    invariant every tried in 0..door { is_followed(lead.station, tried, lead.doors.size, @seen) }

    next = after(lead.station, door) else continue
    prove played(@start, lead.doors + [door]) == next
    match next.status() {
      :complete => return :solved(lead.doors + [door])
      :under_way => if not @seen.has(next.state) {
        @seen[next.state] = lead.doors.size + 1
        @leads.push_back(Lead { station: next, doors: lead.doors + [door] })
      }
      :spoiled(_, _) => continue
    }
  }

  @leads.pop_front()
  none
}

pub type Progress = thinking | answered(Answer) | gave_up

// Does one slice of the search.
pub fn Search.think(edit self) -> Progress {
  claim @start == old @start
  claim if result is :answered(answer) { is_right(@start, answer) }
  claim if result == :gave_up { @positions_tried >= 20_000 }

  for _ in 0..positions_per_slice {
    if @positions_tried >= most_positions { return :gave_up }
    if @advance() is some(answer) { return :answered(answer) }
    @positions_tried += 1
  }

  :thinking
}

pub fn solve(start: Station) -> Answer {
  require start.status() == :under_way
  claim is_right(start, result)

  var search = Search(start)
  loop {
    if search.advance() is some(answer) { return answer }
  }
}
