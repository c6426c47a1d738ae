// A beginner only practices with a speaker.
import ./evening { Evening }
import ./evening_fixtures { Step, groups_of, started, take_step, welcome }
import ./fixtures { Skills, club, person_from, room_of, room_with }
import ./room { Half, Table, Turns }
import ./seating_model { may_use }
import ./tally { Account, Tally }

test "a beginner and another learner wait until a speaker makes them a trio" {
  var evening = started(club("Ben* Lee"))
  expect evening.phase is :gathering and evening.places().with_host == Set.of([0, 1])
  welcome(edit evening, "Ana: Spanish > English")
  evening.start_or_pause()
  expect evening.room.tables == [
    Table { number: 1, members: [0, 1, 2], turns: Turns { first: "Spanish", second: "English" } },
  ]
  evening.advance(12m)
  expect evening.tally.account(each(0..3))
    == Account { practiced: 6m, helped: 6m, practiced_tonight: 6m }
}

test "two speakers take four beginners in two trios" {
  groups = groups_of(started(club("Ana Al Ben* Bo* Bea* Bill*")))
  expect groups is [[0, _, _], [1, _, _]]
}

test "the only speaker goes to the beginner, and the other learners pair up" {
  expect groups_of(started(club("Ana Ben* Lee Liz"))) == [[0, 1], [2, 3]]
}

test "a beginner's trio ends when its speaker leaves, and opens again with another" {
  var evening = started(club("Ben* Lee Ana"))
  evening.advance(2m)
  evening.check_out(2)
  expect evening.room.tables.is_empty() and evening.room.with_host() == Set.of([0, 1])
  welcome(edit evening, "Al: Spanish > English")
  expect evening.room.tables is [trio]
    and trio.members == [0, 1, 3]
    and Set.of([trio.turns.first, trio.turns.second]) == Set.of(["Spanish", "English"])
}

test "the two who are left change at once to a language that they may still use" {
  var evening = started(room_with([
    "Ben: English > French > Spanish",
    "Lee: English > Spanish, French",
    "Ana: Spanish > English",
  ]))
  evening.advance(each(2m, 8m))
  evening.check_out(2)
  expect evening.room.tables
    == [Table { number: 1, members: [0, 1], turns: Turns { first: "French", second: "French" } }]
}

test "a new mark leaves a table alone, but counts for the next ones, even once they're announced" {
  var evening = started(club("Lee Liz"))
  evening.advance(11m + 30s)
  tables = evening.room.tables
  evening.amend(0, person_from("Lee: English > > Spanish"))
  expect evening.room.tables == tables and evening.phase is :running
  expect evening.upcoming == some([])
  evening.advance(30s)
  expect evening.phase is :gathering and evening.places().with_host == Set.of([0, 1])
  evening.amend(0, person_from("Lee: English > Spanish"))
  evening.start_or_pause()
  expect evening.round == 2 and evening.room.tables == tables
}

test "late beginners wait with the host until neither has a mark" {
  var evening = started(club("Lee Liz"))
  talking = evening.room.tables[0]
  evening.advance(2m)
  welcome(edit evening, "Ben: English > > Spanish")
  welcome(edit evening, "Bo: English > > Spanish")
  expect evening.room.tables == [talking]
  evening.amend(3, person_from("Bo: English > Spanish"))
  expect evening.room.tables == [talking]
  evening.amend(2, person_from("Ben: English > Spanish"))
  expect evening.room.tables == [talking, Table { ..talking, number: 2, members: [2, 3] }]
}

test "whatever happens, no table opens or carries on with a beginner and no speaker" (
  crowd: [Skills; 9],
  steps: List<Step>,
) {
  var evening = Evening(room_of(crowd), Tally {}, 12m)
  for step in [Step.start_or_pause] + steps {
    before = evening
    take_step(edit evening, step)
    is_new_round = evening.round != before.round
    opened = evening.room.tables.filter(table => is_new_round or not before.room.tables.has(table))
    for table in opened + (evening.upcoming else []) {
      expect Half.all.all(half => may_use(evening.room, table.members, table.turns.during(half)))
    }
  }
}
