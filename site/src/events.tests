import ./shifts/shift { Shift }

// Presses these doors in turn, and returns the last event along with the station after it.
pub fn replay(shift: Shift, letters: Str) -> (Event, Station) {
  var station = shift.start(), event = Event.began
  for letter in letters.bytes {
    door = Int(letter - 'a')
    match station.switch(door) {
      :refused(exposure) => event = :refused(door, exposure)
      :made(change) => {
        event = :changed(Report { door, before: station.state, walks: change.walks })
        station = change.station
      }
    }
  }

  (event, station)
}
