import ./events { replay }
import ./shifts/campaign { shifts }
import ./shifts/plan
import ./shifts/shift { Hand }

// What the page says after these doors have been pressed in this shift.
fn told(number: Int, letters: Str) -> Text { told_in(shifts[number - 1], letters) }

fn told_in(shift: Shift, letters: Str) -> Text {
  (event, station) = replay(shift, letters)
  message = tell(shift, station, event)
  "{message.headline} {message.detail}"
}

expect told(1, "c") == "Door C opened. Tomás and Nadia walked to the Hub."
expect told(1, "cb") == "Door B opened, and slammed C. Nobody moved."
expect told(1, "cc") == "Door C shut. Nobody moved."

expect told(3, "cd")
  == "Door D opened, and slammed F. Dust got into the Hub and the Corridor. Nadia walked to the Corridor."

expect told(4, "c")
  == "Door C refused: Ume and Ravi have no suits. Vacuum would spread Landing Pad → Airlock. Nothing has changed."

expect told(4, "badefbc")
  == "Door C opened, and slammed B. Vacuum emptied the Airlock. Dust got into the Airlock. Petra walked to the Landing Pad. The shift is complete."

expect told(5, "b")
  == "Door B refused: Wen has no suit. Vacuum would spread Medbay → Hub. Nothing has changed."

expect told(5, "ab")
  == "Door B opened, and slammed D. Air filled the Medbay and the Observatory. Wen walked to the Medbay."

expect told(6, "eadg") == "Door G opened. Zuri walked to the Airlock. Zuri suited up."

expect told(2, "aedceb")
  == "Door B opened, and slammed C. Ume walked to the Greenhouse. Now seal the greenhouse."

expect told(3, "dcb") == "The crop is lost. Dust spread Hub → Greenhouse."

test "vacuum is traced to the leak, and not to a nearer room that an air plant could have filled" {
  shift = Shift {
    ..shifts[0],
    plan: plan.read("B a A b P c G"),
    interlocks: [],
    open: "ac",
    airless: [:airlock],
    crew: [Hand { person: :botanist, starts_in: :breach, has_suit: true }],
  }

  expect told_in(shift, "b")
    == "The crop is lost. Vacuum spread Breach → Airlock → Air Plant → Greenhouse."
}
