test "a plan gives each room its cells, and each door its two rooms" {
  plan = read("""
    Q a H   H b X
            c
            G   X
    """)
  expect plan.rooms == [
    Room { place: :quarters, left: 0, top: 0, right: 0, bottom: 0 },
    Room { place: :hub, left: 1, top: 0, right: 2, bottom: 0 },
    Room { place: :landing_pad, left: 3, top: 0, right: 3, bottom: 1 },
    Room { place: :greenhouse, left: 2, top: 1, right: 2, bottom: 1 },
  ]
  expect plan.doorways == [
    Doorway { letter: "a", column: 0, row: 0, leads_down: false, first_room: 0, second_room: 1 },
    Doorway { letter: "b", column: 2, row: 0, leads_down: false, first_room: 1, second_room: 2 },
    Doorway { letter: "c", column: 2, row: 0, leads_down: true, first_room: 1, second_room: 3 },
  ]
}

test "no two places have the same letter" {
  expect Set.of(Place.all.map(place => place.letter[0])).size == Place.all.size
}

test "a turned plan is the one that would have been drawn downward" {
  expect read("Q a H   H").turned() == read("Q\na\nH\n\nH")
}

test "a trimmed plan is the one that would have been drawn in the corner" {
  expect read("\n\n        Q a H").trimmed() == read("Q a H")
}
