// The shift that was last picked, which a reload returns to.
import json
import ./pick { Pick }
import ./saving
import ./shifts/campaign { shifts }

live stored = saving.setting("last-played", "", json.try_decode<Text>)

pub fn saved_name() -> Text { @stored.value }

// This is the first of the 13 if it wasn't one of them.
pub fn shift_index() -> Size {
  shifts.find_where(shift => shift.title == @stored.value) else 0
}

pub fn remember(pick: Pick) { @stored.save(pick.saved_name()) }
