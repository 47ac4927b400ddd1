// Shifts that a player might make, for the tests to share.
import ./plan
import ./shift { Hand, Shift }

pub const tiny = Shift {
  title: "Tiny",
  brief: "",
  plan: plan.read("""
    Q a H b K
        c
        G
    """),
  interlocks: ["abc"],
  crew: [
    Hand { person: :cook, starts_in: :quarters },
    Hand { person: :botanist, starts_in: :quarters },
  ],
  par: 3,
}

// This has all the doors and people that a shift may have, and no interlock to narrow the search.
pub const sprawl = Shift {
  title: "Sprawl",
  brief: "",
  plan: plan.read("""
    O a H b C c L
        d
    M e Q f T g W
    h       i
    G       R
    """),
  interlocks: [],
  crew: [
    Hand { person: :astronomer, starts_in: :radio_room },
    Hand { person: :chemist, starts_in: :medbay },
    Hand { person: :doctor, starts_in: :workshop },
    Hand { person: :operator, starts_in: :lab },
    Hand { person: :botanist, starts_in: :observatory },
  ],
  par: 10,
}

// This can be won, but a search gives up first.
pub const endless = Shift { ..sprawl, title: "Endless", interlocks: ["ad"], par: 11 }
