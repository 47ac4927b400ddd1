import ./events { replay }
import ./session { taken_out }
import ./shifts/campaign { shifts }
import ./shifts/plan
import ./shifts/shift { Hand }

// What the page says after these doors have been pressed in this shift.
fn told(number: Int, letters: Str) -> Text { told_in(shifts[number - 1], letters) }

fn told_in(shift: Shift, letters: Str) -> Text {
  (event, station) = replay(shift, letters)
  message = tell(shift, station, event)
  "{message.headline} {message.detail}"
}

expect told(1, "c") == "Door C opened. Tomás and Nadia walked to the Hub."
expect told(1, "cb") == "Door B opened, and slammed C. Nobody moved."
expect told(1, "cc") == "Door C shut. Nobody moved."

expect told(3, "cd")
  == "Door D opened, and slammed F. Dust got into the Hub and the Corridor. Nadia walked to the Corridor."

expect told(4, "c")
  == "Door C refused: Ume and Ravi have no suits. Vacuum would spread Landing Pad → Airlock. Nothing has changed."

expect told(4, "badefbc")
  == "Door C opened, and slammed B. Vacuum emptied the Airlock. Dust got into the Airlock. Petra walked to the Landing Pad. The shift is complete."

expect told(5, "b")
  == "Door B refused: Wen has no suit. Vacuum would spread Medbay → Hub. Nothing has changed."

expect told(5, "ab")
  == "Door B opened, and slammed D. Air filled the Medbay and the Observatory. Wen walked to the Medbay."

expect told(6, "eadg") == "Door G opened. Zuri walked to the Airlock. Zuri suited up."

expect told(2, "aedceb")
  == "Door B opened, and slammed C. Ume walked to the Greenhouse. Now seal the greenhouse."

expect told(3, "dcb") == "The crop is lost. Dust spread Hub → Greenhouse."

test "vacuum is traced to the leak, and not to a nearer room that an air plant could have filled" {
  shift = Shift {
    ..shifts[0],
    plan: plan.read("B a A b P c G"),
    interlocks: [],
    open: "ac",
    airless: [:airlock],
    crew: [Hand { person: :botanist, starts_in: :breach, has_suit: true }],
  }

  expect told_in(shift, "b")
    == "The crop is lost. Vacuum spread Breach → Airlock → Air Plant → Greenhouse."
}

fn told_without(number: Int, letters: Str, place: Int) -> Text {
  turn = taken_out(number, letters, place).turn
  message = tell(shifts[number - 1], turn.game.station, turn.cause)
  "{message.tone.name}: {message.headline} {message.detail}"
}

expect told_without(1, "bca", 1) == "calm: Took out door B. At work: 1 of 2."
expect told_without(1, "bcad", 1) == "success: Took out door B. The shift is complete."

expect told_without(3, "cadb", 2)
  == "alarm: The crop is lost. Dust spread Hub → Greenhouse. Took out door A."

expect told_without(4, "bc", 1)
  == "alarm: Took out door B. Left out door C, refused as Ume and Ravi had no suits. Vacuum would spread Landing Pad → Airlock."

expect told_without(5, "abea", 1)
  == "alarm: Took out door A. Left out doors B and E, refused as Wen and Oona had no suits."

expect told_without(13, "ebccg", 2)
  == "alarm: The crop is lost. Dust spread Hub → Greenhouse. Took out door B. Left out 2 changes of door C, refused as Ume had no suit."

expect told_without(2, "cabedadbedc", 8)
  == "success: Took out door B. Left out doors D and C, which came after the end. The shift is complete."
