// One attempt at a shift, which keeps the score and stops when the shift is won or lost.
import ./station { Outcome, Station }

pub type Game { pub readonly station: Station, pub readonly changes: Int }

pub fn Game.new(take station: Station) -> Game { Game { station, changes: 0 } }

pub fn Game.is_over(self) -> Bool { @station.status() != :under_way }

// Returns none once the game is over. So a greenhouse that has lost its air can't be refilled and
// passed off as healthy.
pub fn Game.switch(edit self, door: Size) -> Outcome? {
  require door < @station.base.doors.size
  claim (result is none) == (old @station.status() != :under_way)

  claim if result is some(outcome) { outcome == (old @station).switch(door) }

  // A change that's made costs one, however many doors it slams. Any other does nothing at all.
  claim if result is some(:made(change)) {
    @station == change.station and @changes == old @changes + 1
  } else {
    identical(self, old self)
  }

  if @is_over() { return none }
  outcome = @station.switch(door)
  if outcome is :made(change) {
    @station = change.station
    @changes += 1
  }

  outcome
}
