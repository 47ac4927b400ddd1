// Plays the base's sounds, unless the player has muted them.
import storage
import ./cues { Cue }

pub port Speaker {
  play(cue: Cue)
}

live setting = storage.slot("sound", true)
pub live is_on = @setting.value

pub fn toggle() { @setting.set(not @is_on) }

pub fn play(cue: Cue) {
  if @is_on { Speaker.play(cue) }
}
