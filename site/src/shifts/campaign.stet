// The shifts, in the order that they're played. Each of the first few brings in one new rule.
import ./plan
import ./shift { Hand, Shift }

pub const shifts: List<Shift> = [
  Shift {
    title: "First Light",
    brief: "Press a door to open it, and the crew will head for their posts. All the amber doors are on one interlock, so opening one slams the others.",
    plan: plan.read("""
          L   G
          a   b
      Q c H   H d K
      """),
    interlocks: ["abcd"],
    crew: [
      Hand { person: :cook, starts_in: :quarters },
      Hand { person: :chemist, starts_in: :quarters },
    ],
    par: 3,
  },
  Shift {
    title: "Shut It Behind You",
    brief: "The greenhouse has to be sealed when the shift ends. Shutting its door by hand costs a change, but a slam is free.",
    plan: plan.read("""
          R   G
          a   b
      Q c H d C e K
      """),
    interlocks: ["abc", "de"],
    crew: [
      Hand { person: :botanist, starts_in: :radio_room },
      Hand { person: :cook, starts_in: :quarters },
      Hand { person: :operator, starts_in: :galley },
    ],
    par: 6,
  },
  Shift {
    title: "Dirty Boots",
    brief: "Moon dust gets into every room that's connected to a dusty one, and never comes out. People don't mind it, but one grain ruins the crop.",
    plan: plan.read("""
      Q a H b G
          c
      T d C e L
          f
          W
      """),
    interlocks: ["ac", "bdef"],
    open: "f",
    dusty: [:stores],
    crew: [
      Hand { person: :botanist, starts_in: :lab },
      Hand { person: :chemist, starts_in: :stores },
      Hand { person: :mechanic, starts_in: :quarters },
    ],
    par: 6,
  },
  Shift {
    title: "Step Outside",
    brief: "Petra is suited up for the landing pad, and nobody else is. The base refuses any change that would let vacuum reach them.",
    plan: plan.read("""
      R a H b A c X
          d
      G e C f K   X
      """),
    interlocks: ["abcd", "ef"],
    crew: [
      Hand { person: :pilot, starts_in: :galley, has_suit: true },
      Hand { person: :botanist, starts_in: :airlock },
      Hand { person: :cook, starts_in: :radio_room },
      Hand { person: :operator, starts_in: :airlock },
    ],
    par: 7,
  },
  Shift {
    title: "Thin Air",
    brief: "Two rooms lost their air overnight. An empty room drains whatever it's connected to, unless the air plant is connected too. Then they all fill up.",
    plan: plan.read("""
      P a H b M c O
          d   e
          Q f C g G
      """),
    interlocks: ["afg", "bd", "ce"],
    open: "cd",
    airless: [:medbay, :observatory],
    crew: [
      Hand { person: :doctor, starts_in: :hub },
      Hand { person: :astronomer, starts_in: :corridor },
      Hand { person: :botanist, starts_in: :quarters },
    ],
    par: 6,
  },
  Shift {
    title: "Dress for Work",
    brief: "Zuri works outside, and has no suit yet. Anyone who walks through the suit room puts one on, but nobody goes out of their way for it.",
    plan: plan.read("""
      K a H b A c Z
          d   e
      G f C g S   Z
      """),
    interlocks: ["adf", "be", "cg"],
    open: "bf",
    crew: [
      Hand { person: :electrician, starts_in: :galley },
      Hand { person: :cook, starts_in: :corridor },
      Hand { person: :botanist, starts_in: :galley },
    ],
    par: 7,
  },
  Shift {
    title: "Crossed Wires",
    brief: "A door with two colors is on two interlocks. It slams its partners on both, and a partner on either slams it.",
    plan: plan.read("""
          O   G
          a   b
      R c H d C e L
              f
              T
      """),
    interlocks: ["abde", "bc", "ef"],
    open: "d",
    dusty: [:stores],
    crew: [
      Hand { person: :astronomer, starts_in: :stores },
      Hand { person: :botanist, starts_in: :observatory },
      Hand { person: :chemist, starts_in: :stores },
      Hand { person: :operator, starts_in: :lab },
    ],
    par: 8,
  },
  Shift {
    title: "Mind the Gap",
    brief: "A meteor has holed the module on the way to the radio room. A breach drains every room that it's connected to, and the air plant can't keep up.",
    plan: plan.read("""
      Q a H b B c R
      d   e   f
      G g C h P i M
      """),
    interlocks: ["ade", "bcfg", "ghi"],
    open: "i",
    crew: [
      Hand { person: :operator, starts_in: :air_plant, has_suit: true },
      Hand { person: :doctor, starts_in: :quarters },
      Hand { person: :botanist, starts_in: :air_plant },
    ],
    par: 7,
  },
  Shift {
    title: "Homecoming",
    brief: "Tomás and Wen are back from a survey. Letting them in leaves the airlock empty and dusty, and they can't stay there.",
    plan: plan.read("""
      X a A b H c K
          d   e
      X   P   C f M
              g
              G
      """),
    interlocks: ["aef", "bc", "dfg"],
    open: "b",
    crew: [
      Hand { person: :cook, starts_in: :landing_pad, has_suit: true },
      Hand { person: :doctor, starts_in: :landing_pad, has_suit: true },
      Hand { person: :botanist, starts_in: :galley },
    ],
    par: 8,
  },
  Shift {
    title: "Road Trip",
    brief: "Petra needs a suit and a way out through the garage, and she's starting in the dustiest room on the Moon. The gray door is on no interlock.",
    plan: plan.read("""
      W a T b V c X
          d   e
      L f H g S   X
          h
          G
      """),
    interlocks: ["ad", "cefh", "gh"],
    open: "beg",
    dusty: [:workshop],
    crew: [
      Hand { person: :pilot, starts_in: :workshop },
      Hand { person: :mechanic, starts_in: :lab },
      Hand { person: :botanist, starts_in: :lab },
      Hand { person: :chemist, starts_in: :workshop },
    ],
    par: 9,
  },
  Shift {
    title: "Rush Hour",
    brief: "Everyone woke up at the wrong end of the base, and there's only one way through. Make each open door carry as many as it can.",
    plan: plan.read("""
      R a Q b H c L
              d
      W e T f C g G
      """),
    interlocks: ["ace", "bdf", "dg"],
    open: "cf",
    dusty: [:workshop],
    crew: [
      Hand { person: :operator, starts_in: :workshop },
      Hand { person: :mechanic, starts_in: :stores },
      Hand { person: :botanist, starts_in: :radio_room },
      Hand { person: :chemist, starts_in: :workshop },
    ],
    par: 10,
  },
  Shift {
    title: "Changing of the Guard",
    brief: "Oona is coming in as Zuri goes out, and there's a breach in both of their paths. The other three would like to keep breathing.",
    plan: plan.read("""
      O a B b M c P
          d   e
      Z f A   H g K
              h
              G
      """),
    interlocks: ["acef", "bcd", "bgh"],
    open: "eh",
    crew: [
      Hand { person: :astronomer, starts_in: :solar_field, has_suit: true },
      Hand { person: :electrician, starts_in: :air_plant, has_suit: true },
      Hand { person: :doctor, starts_in: :galley },
      Hand { person: :cook, starts_in: :air_plant },
      Hand { person: :botanist, starts_in: :galley },
    ],
    par: 10,
  },
  Shift {
    title: "Lucky Thirteen",
    brief: "Five people, one suit, a dusty lab, an empty radio room and a hole in the roof. It can be done. Take it one door at a time.",
    plan: plan.read("""
      O a B b R c P
              d
      L e H   H f M
          g
          G
      """),
    interlocks: ["adg", "bf", "cdef"],
    open: "b",
    dusty: [:lab],
    airless: [:radio_room],
    crew: [
      Hand { person: :astronomer, starts_in: :lab, has_suit: true },
      Hand { person: :operator, starts_in: :medbay },
      Hand { person: :botanist, starts_in: :air_plant },
      Hand { person: :chemist, starts_in: :medbay },
      Hand { person: :doctor, starts_in: :lab },
    ],
    par: 13,
  },
]
