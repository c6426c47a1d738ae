import ./fixtures { person_from, room_with }

const exchange = Turns { first: "Spanish", second: "English" }

// Ana and Ben are at table 1, and the others are with the host.
fn busy_room() -> Room {
  var room = room_with([
    "Ana: Spanish > English",
    "Ben: English > Spanish",
    "Cy: English > Spanish",
    "Di: Spanish > English",
    "Eun: Korean > English",
  ])
  room.open_table(Table { number: 1, members: [0, 1], turns: exchange })
  room
}

test "whoever has no table is with the host" {
  var room = busy_room()
  expect room.with_host() == Set.of([2, 3, 4])
  room.leave(0)
  expect room.tables.is_empty() and room.with_host() == Set.of([1, 2, 3, 4])
}

test "two people can't have one name" {
  var room = busy_room()
  expect room.register(person_from("ANA: French")) fails :name_taken
  expect room.amend(2, person_from("ana: French")) fails :name_taken
}

test "details can be changed at a table, apart from the languages that it's using" {
  var room = busy_room()
  room.amend(0, person_from("Anna: Spanish, Catalan > English"))
  expect room.amend(0, person_from("Anna: Catalan > English")) fails :language_in_use
  expect room.people[0].speaks == ["Spanish", "Catalan"]
}

test "a table that would break a rule can't be opened" {
  var room = busy_room()
  expect room.can_open(Table { number: 2, members: [2, 3], turns: exchange })
  expect not room.can_open(Table { number: 1, members: [2, 3], turns: exchange })

  room.leave(3)
  members: List<PersonId> = each([2], [2, 2], [2, 0], [2, 3], [2, 4])
  expect not room.can_open(Table { number: 2, members, turns: exchange })
}
