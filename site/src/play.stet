// The shift that's being played, and all that the player can do to it.
import ./rules/doors
import ./rules/game { Game }
import ./shifts/campaign { shifts }

pub var shift_index = 0
pub var game = Game(shifts[0].start())

// The door that the pointer or the focus is on, whose wiring is shown.
pub var eyed_door: Size? = none

pub live shift = shifts[@shift_index]
pub live station = @game.station

pub fn press(door: Size) { _ = @game.switch(door) }

pub fn eye(door: Size?) { @eyed_door = door }

// Whether pressing the door that's being looked at would slam this one.
pub fn would_slam(door: Size) -> Bool {
  eyed = @eyed_door else return false
  open = @station.state.open
  door != eyed and open[door] and not doors.switched(@station.base.doors, open, eyed)[door]
}
