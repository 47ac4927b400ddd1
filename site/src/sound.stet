// Plays the base's sounds, unless the player has muted them.
import json
import ./cues { Cue }
import ./saving

pub port Speaker {
  play(cue: Cue)
}

live setting = saving.setting("sound", true, json.try_decode<Bool>)
pub live is_on = @setting.value

pub fn toggle() { @setting.save(not @is_on) }

pub fn play(cue: Cue) {
  if @is_on { Speaker.play(cue) }
}
