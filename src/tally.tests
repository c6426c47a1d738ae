import ./fixtures { person_from, room_with }
import ./room { Table, Turns }

fn trio_and_bystander() -> Room {
  var room = room_with([
    "Ana: Spanish > English",
    "Ben: English > Spanish",
    "Cy: > Spanish, English",
    "Di: Korean",
  ])
  room.open_table(Table {
    number: 1,
    members: [2, 0, 1],
    turns: Turns { first: "Spanish", second: "English" },
  })

  room
}

test "time is practice or help according to the language of that half" {
  var tally = Tally {}
  tally.accounts[0] = Account { practiced: 1h }
  tally.credit(trio_and_bystander(), :first, 6m)
  tally.credit(trio_and_bystander(), :second, 2m)
  expect tally.account(0) == Account { practiced: 62m, helped: 6m, practiced_tonight: 2m }
  expect tally.account(1) == Account { practiced: 6m, helped: 2m, practiced_tonight: 6m }
  expect tally.account(2) == Account { practiced: 8m, practiced_tonight: 8m }
  expect tally.account(3) == Account {}
  expect tally.account(1).owed() == -4m
}

test "everyone in a trio has met both of the others" {
  var tally = Tally { rounds: 7 }
  tally.credit(trio_and_bystander(), :first, 1s)
  (a, b) = each((0, 1), (1, 0), (0, 2), (2, 1))
  expect tally.last_meeting(a, b) == 7 and tally.last_meeting(a, 3) is none
}

test "learners with no speaker help each other, so neither gets ahead" {
  var room = room_with(["A: > Thai", "B: > Thai"]), tally = Tally {}
  room.open_table(Table {
    number: 1,
    members: [0, 1],
    turns: Turns { first: "Thai", second: "Thai" },
  })

  tally.credit(room, :first, 6m)
  expect tally.account(each(0, 1)) == Account { practiced: 6m, helped: 6m, practiced_tonight: 6m }
}

test "nobody is helping if a change of details leaves their table with no learner" {
  var room = trio_and_bystander(), tally = Tally {}
  room.amend(1, person_from("Ben: English, Spanish"))
  room.amend(2, person_from("Cy: Spanish > English"))
  tally.credit(room, :first, 6m)
  expect tally.account(each(0..3)) == Account {}
}
