import ./shifts/campaign { shifts }
import ./shifts/shift { Shift }

// Presses these doors in turn, and returns the last event along with the station after it.
pub fn replay(shift: Shift, letters: Str) -> (Event, Station) {
  var station = shift.start(), event = Event.began
  for letter in letters.bytes {
    door = Int(letter - 'a')
    match station.switch(door) {
      :refused(exposure) => event = :refused(door, exposure)
      :made(change) => {
        event = :changed(Report { door, before: station.state, walks: change.walks })
        station = change.station
      }
    }
  }

  (event, station)
}

test "a loss that's picked up has the path that it had, but isn't acted out or heard" {
  (event, station) = replay(shifts[2], "dcb")
  :changed(report) = event else panic("the change was refused")
  setback = Setback.loss(Flow { element: :dust, route: [1, 2] })
  expect event.aftermath(station) == Aftermath { acted_out: report, setback }
  expect Event.resumed(report).aftermath(station) == Aftermath { setback, is_silent: true }
}
