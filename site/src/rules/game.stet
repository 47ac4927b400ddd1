// One attempt at a shift, which keeps the score and stops when the shift is won or lost.
import ./station { Outcome, Station }
import ./ways

pub type Game {
  pub readonly start: Station,
  pub readonly station: Station,
  pub readonly changes: Int,
  pub readonly way: List<Size>,
}
  // The score is the length of a way that really leads here from the start.
  claim ways.played(@start, @way) == @station and @changes == @way.size

pub fn Game.new(take start: Station) -> Game {
  claim result.start == old start and result.station == old start and result.changes == 0

  Game { start, station: start, changes: 0, way: [] }
}

pub fn Game.is_over(self) -> Bool { @station.status() != :under_way }

pub fn Game.is_won(self) -> Bool {
  claim result == ways.wins(@start, @way)

  @station.status() == :complete
}

// Returns none once the game is over. So a greenhouse that has lost its air can't be refilled and
// passed off as healthy.
pub fn Game.switch(edit self, door: Size) -> Outcome? {
  require door < @station.base.doors.size
  claim @start == old @start
  claim (result is none) == (old @station.status() != :under_way)

  claim if result is some(outcome) { outcome == (old @station).switch(door) }

  // A change that's made costs one, however many doors it slams. Any other does nothing at all.
  claim if result is some(:made(change)) {
    @station == change.station and @changes == old @changes + 1 and @way == old @way + [door]
  } else {
    identical(self, old self)
  }

  if @is_over() { return none }
  outcome = @station.switch(door)
  if outcome is :made(change) {
    @station = change.station
    @changes += 1
    @way.push(door)
  }

  outcome
}
