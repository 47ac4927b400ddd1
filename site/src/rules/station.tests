import ./doors { Door }

// outdoors -0- airlock -1- hall -2- greenhouse
//                           |3
//                         store
// The airlock's doors are interlocked, and the outdoors and the store are dusty.
const outpost = Base {
  rooms: [:outdoors, :ordinary, :ordinary, :greenhouse, :ordinary],
  doors: [
    Door { first_room: 0, second_room: 1, interlocks: [:amber] },
    Door { first_room: 1, second_room: 2, interlocks: [:amber] },
    Door { first_room: 2, second_room: 3 },
    Door { first_room: 2, second_room: 4 },
  ],
}

const all_shut = State {
  open: [false, false, false, false],
  has_air: [false, true, true, true, true],
  is_dusty: [true, false, false, false, true],
  crew: [],
}

fn outpost_after(crew: [Member], changes: [Size]) -> Station {
  var station = Station.start(outpost, State { ..all_shut, crew }) else panic("a bad start")
  for door in changes {
    :made(change) = station.switch(door) else panic("door {door} was refused")
    station = change.station
  }

  station
}

const gardener = Member { room: 2, post: 3 }
const driver = Member { room: 2, post: 0, has_suit: true }

test "someone in a suit cycles through the airlock, which is left empty and dusty" {
  state = outpost_after([driver], [1, 0]).state
  expect state.crew[0].room == 0
  expect state.open == [true, false, false, false]
  expect state.has_air == [false, false, true, true, true]
  expect state.is_dusty == [true, true, false, false, true]
}

test "an empty airlock can't be opened on someone without a suit, even two rooms away" {
  station = outpost_after([driver, gardener], [1, 0, 2])
  expect station.switch(1) == :refused(Exposure { members: [1], route: [1, 2, 3] })
}

test "a refusal blames the leak, and not a nearer empty room that the air plant would have filled" {
  base = Base {
    rooms: [:breached, :ordinary, :air_plant],
    doors: [Door { first_room: 0, second_room: 1 }, Door { first_room: 1, second_room: 2 }],
  }

  state = State {
    open: [true, false],
    has_air: [false, false, true],
    is_dusty: [false; 3],
    crew: [Member { room: 2, post: 2 }],
  }

  station = Station.start(base, state) else panic("a bad start")
  expect station.switch(1) == :refused(Exposure { members: [0], route: [0, 1, 2] })
}

test "a shift is complete only when everyone's at work and the greenhouse is shut" {
  expect outpost_after([gardener], []).status() == :under_way
  expect outpost_after([gardener], [2]).status() == :under_way
  expect outpost_after([gardener], [2, 2]).status() == :complete
}

test "dust or vacuum in the greenhouse spoils the crop" {
  expect outpost_after([gardener], [2, 3]).status() == :spoiled(3, :dust)
  expect outpost_after([], [0, 2, 1]).status() == :spoiled(3, :vacuum)
}

test "a start that breaks a rule is turned down" {
  expect Station.start(outpost, all_shut) is not none
  stranded = Member { room: 0, post: 2 }
  bad_starts = [
    State {
      ..all_shut,
      open: [true, true, false, false],
      has_air: [false, false, false, true, true],
      is_dusty: [false; 5],
    },
    State { ..all_shut, open: [false, false, false, true] },
    State { ..all_shut, has_air: [true; 5] },
    State { ..all_shut, crew: [stranded] },
    State { ..all_shut, crew: [Member { room: 2, post: 5 }] },
    State { ..all_shut, open: [] },
  ]
  for state in bad_starts { expect Station.start(outpost, state) is none }
}
