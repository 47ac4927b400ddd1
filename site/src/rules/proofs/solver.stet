// Why the solver's answer is the shortest, and why it misses none.
part of solver

// Each lead is where its doors lead, and has been counted as seen.
spec fn is_sound(start: Station, leads: [Lead], seen: Map<State, Int>) -> Bool {
  start.status() == :under_way and seen.get(start.state) == 0 and every lead in leads {
    played(start, lead.doors) == lead.station
      and lead.station.base == start.base
      and lead.station.status() == :under_way
      and seen.get(lead.station.state) == lead.doors.size
  }
}

// The shortest leads come first, and nothing has been seen that's two changes past the first.
spec fn is_in_order(leads: [Lead], seen: Map<State, Int>) -> Bool {
  (every j in 0..leads.size {
    every i in 0..j { leads[i].doors.size <= leads[j].doors.size }
  }) and (leads.size == 0 or every _, changes in seen { changes <= leads[0].doors.size + 1 })
}

// This door doesn't win, and if the shift goes on, where it leads has been seen as soon or sooner.
spec fn is_followed(station: Station, door: Size, changes: Int, seen: Map<State, Int>) -> Bool {
  if door < station.base.doors.size and after(station, door) is some(next) {
    next.status() != :complete
      and if next.status() == :under_way {
        seen.get(next.state) is some(known) and known <= changes + 1
      }
  }
}

// A position that has been seen is either waiting its turn, or has had all of its doors followed.
spec fn misses_nothing(start: Station, leads: [Lead], seen: Map<State, Int>) -> Bool {
  every station: Station {
    if station.base == start.base and seen.get(station.state) is some(changes) {
      (any lead in leads { lead.station.state == station.state })
        or every door: Size { is_followed(station, door, changes, seen) }
    }
  }
}

// A way that's no longer than the first lead only goes through positions that have been followed.
proof fn nothing_shorter_wins(start: Station, leads: [Lead], seen: Map<State, Int>, way: [Size]) {
  require is_sound(start, leads, seen)
    and is_in_order(leads, seen)
    and misses_nothing(start, leads, seen)
  claim if (leads.size == 0 or way.size <= leads[0].doors.size)
      and played(start, way) is some(end) {
    end.base == start.base
      and end.status() != :complete
      and if end.status() == :under_way {
        seen.get(end.state) is some(changes) and changes <= way.size
      }
  }

  if way.size > 0 {
    nothing_shorter_wins(start, leads, seen, way[..way.size - 1])
  }
}
