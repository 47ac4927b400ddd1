test "a shift starts as it's written, with dust and vacuum outdoors" {
  shift = Shift {
    title: "Test",
    brief: "",
    plan: plan.read("X a A b H c K d T"),
    interlocks: ["ab", "bd"],
    open: "c",
    dusty: [:stores],
    airless: [:airlock],
    crew: [Hand { person: :cook, starts_in: :airlock, has_suit: true }],
    par: 1,
  }

  station = shift.start()
  expect station.base.doors.map(door => door.interlocks) == [[:amber], [:amber, :cyan], [], [:cyan]]
  expect station.state == State {
    open: [false, false, true, false],
    has_air: [false, false, true, true, true],
    is_dusty: [true, false, false, false, true],
    crew: [Member { room: 1, post: 3, has_suit: true }],
  }
}
