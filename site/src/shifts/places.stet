// The rooms and the people that a shift can have. A base has at most one of each.
import ../rules/base { Role }

// The letter stands for the room in a floor plan.
pub table Place | letter: Str | title: Str    | role: Role {
  airlock       | "A"         | "Airlock"     | :ordinary
  breach        | "B"         | "Breach"      | :breached
  corridor      | "C"         | "Corridor"    | :ordinary
  greenhouse    | "G"         | "Greenhouse"  | :greenhouse
  hub           | "H"         | "Hub"         | :ordinary
  galley        | "K"         | "Galley"      | :ordinary
  lab           | "L"         | "Lab"         | :ordinary
  medbay        | "M"         | "Medbay"      | :ordinary
  observatory   | "O"         | "Observatory" | :ordinary
  air_plant     | "P"         | "Air Plant"   | :air_plant
  quarters      | "Q"         | "Quarters"    | :ordinary
  radio_room    | "R"         | "Radio Room"  | :ordinary
  suit_room     | "S"         | "Suit Room"   | :suit_room
  stores        | "T"         | "Stores"      | :ordinary
  garage        | "V"         | "Garage"      | :ordinary
  workshop      | "W"         | "Workshop"    | :ordinary
  landing_pad   | "X"         | "Landing Pad" | :outdoors
  solar_field   | "Z"         | "Solar Field" | :outdoors
}

// Everyone has the same post on every shift.
pub table Person | called: Str | post: Place {
  botanist       | "Ume"       | :greenhouse
  cook           | "Tomás"     | :galley
  chemist        | "Nadia"     | :lab
  doctor         | "Wen"       | :medbay
  astronomer     | "Oona"      | :observatory
  operator       | "Ravi"      | :radio_room
  mechanic       | "Sefa"      | :workshop
  pilot          | "Petra"     | :landing_pad
  electrician    | "Zuri"      | :solar_field
}
