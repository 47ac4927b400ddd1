// The shifts, in the order that they're played. Each of the first few brings in one new rule.
import ./plan
import ./shift { Hand, Shift }

pub const shifts: List<Shift> = [
  Shift {
    title: "First Light",
    brief: "Press a door to open it, and the crew will head for their posts. All the amber doors are on one interlock, so opening one slams the others.",
    plan: plan.read("""
          L   G
          a   b
      Q c H   H d K
      """),
    interlocks: ["abcd"],
    crew: [
      Hand { person: :cook, starts_in: :quarters },
      Hand { person: :chemist, starts_in: :quarters },
    ],
    par: 3,
  },
  Shift {
    title: "Shut It Behind You",
    brief: "The greenhouse has to be sealed when the shift ends. Shutting its door by hand costs a change, but a slam is free.",
    plan: plan.read("""
          R   G
          a   b
      Q c H d C e K
      """),
    interlocks: ["abc", "de"],
    crew: [
      Hand { person: :botanist, starts_in: :radio_room },
      Hand { person: :cook, starts_in: :quarters },
      Hand { person: :operator, starts_in: :galley },
    ],
    par: 6,
  },
  Shift {
    title: "Dirty Boots",
    brief: "Moon dust gets into every room that's connected to a dusty one, and never comes out. People don't mind it, but one grain ruins the crop.",
    plan: plan.read("""
      Q a H b G
          c
      T d C e L
          f
          W
      """),
    interlocks: ["ac", "bdef"],
    open: "f",
    dusty: [:stores],
    crew: [
      Hand { person: :botanist, starts_in: :lab },
      Hand { person: :chemist, starts_in: :stores },
      Hand { person: :mechanic, starts_in: :quarters },
    ],
    par: 6,
  },
  Shift {
    title: "Step Outside",
    brief: "Petra is suited up for the landing pad, and nobody else is. The base refuses any change that would let vacuum reach them.",
    plan: plan.read("""
      R a H b A c X
          d       X
      G e C f K
      """),
    interlocks: ["abcd", "ef"],
    crew: [
      Hand { person: :pilot, starts_in: :galley, has_suit: true },
      Hand { person: :botanist, starts_in: :airlock },
      Hand { person: :cook, starts_in: :radio_room },
      Hand { person: :operator, starts_in: :airlock },
    ],
    par: 7,
  },
  Shift {
    title: "Thin Air",
    brief: "Two rooms lost their air overnight. An empty room drains whatever it's connected to, unless the air plant is connected too. Then they all fill up.",
    plan: plan.read("""
      P a H b M c O
          d   e
          Q f C g G
      """),
    interlocks: ["afg", "bd", "ce"],
    open: "cd",
    airless: [:medbay, :observatory],
    crew: [
      Hand { person: :doctor, starts_in: :hub },
      Hand { person: :astronomer, starts_in: :corridor },
      Hand { person: :botanist, starts_in: :quarters },
    ],
    par: 6,
  },
  Shift {
    title: "Dress for Work",
    brief: "Zuri works outside, and has no suit yet. Anyone who walks through the suit room puts one on, but nobody goes out of their way for it.",
    plan: plan.read("""
      K a H b A c Z
          d   e   Z
      G f C g S
      """),
    interlocks: ["adf", "be", "cg"],
    open: "bf",
    crew: [
      Hand { person: :electrician, starts_in: :galley },
      Hand { person: :cook, starts_in: :corridor },
      Hand { person: :botanist, starts_in: :galley },
    ],
    par: 7,
  },
]
