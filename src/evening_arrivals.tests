// People come, go and change their details in the middle of a round.
import ./evening { Evening }
import ./evening_fixtures { Step, started, take_step, welcome }
import ./fixtures { Skills, exchange_room, person_from, room_of, room_with }
import ./room { Half, PersonId, Table }
import ./seating_model { can_talk }
import ./tally { Account, Tally }

test "a late arrival waits with the host until there's someone to talk to" {
  var evening = started(exchange_room(2))
  talking = evening.room.tables[0]
  evening.advance(2m)
  welcome(edit evening, "Ana: Spanish > English")
  expect evening.room.tables == [talking] and evening.room.with_host().keys() == [2]
  welcome(edit evening, "Ben: English > Spanish")
  expect evening.room.tables is [first, second]
    and first == talking
    and second.number == 2
    and second.members == [2, 3]
    and second.turns.first != second.turns.second
}

test "a table keeps its number when another closes, and the next to open takes the free one" {
  var evening = started(room_with(["Ana: Spanish > English", "Ben: English > Spanish"]))
  welcome(edit evening, "Al: Spanish > English")
  welcome(edit evening, "Bo: English > Spanish")
  expect evening.numbers() == [(1, [0, 1]), (2, [2, 3])]
  for id in [0, 1] { evening.check_out(id) }
  expect evening.numbers() == [(2, [2, 3])]
  welcome(edit evening, "Noi: Thai")
  welcome(edit evening, "Tim: > Thai")
  expect evening.round == 1 and evening.numbers() == [(1, [4, 5]), (2, [2, 3])]
}

fn Evening.numbers(self) -> List<(Size, List<PersonId>)> {
  @room.tables.map(table => (table.number, table.members)).sorted()
}

test "mending a misspelled language finds someone a table" {
  var evening = started(room_with(["A: Thai", "B: > Thai", "Ana: Spansh", "Ben: > Spanish"]))
  evening.amend(2, person_from("Ana: Spanish"))
  expect evening.room.with_host().is_empty()
}

test "someone whose partner leaves goes to whoever is waiting, or else to the host" {
  var evening = started(exchange_room(2))
  welcome(edit evening, "Ana: Spanish > English")
  evening.check_out(0)
  expect evening.room.tables.map(table => table.members) == [[1, 2]]
  evening.check_out(1)
  expect evening.room.with_host().keys() == [2]
  evening.advance(12m)
  expect evening.phase is :gathering
}

test "two of a trio carry on when the third leaves" {
  var evening = started(exchange_room(3))
  trio = evening.room.tables[0]
  evening.check_out(2)
  expect evening.room.tables == [Table { ..trio, members: [0, 1] }]
}

test "they drop a language that only the third was practicing" {
  var evening = started(exchange_room(3))
  evening.check_out(1)
  expect evening.room.tables[0].turns.during(each(Half.all)) == "English"
}

fn trio_in_english() -> Evening {
  started(room_with(["Ana: Spanish > English", "Ben: English > Spanish", "Cy: Urdu > English"]))
}

test "two who are left of a trio that didn't switch each get a turn" {
  var evening = trio_in_english()
  time = each(0m, 3m, 6m, 8m)
  evening.advance(time)
  evening.check_out(2)
  evening.advance(12m - time)
  expect evening.tally.account(0).practiced == max(time, 6m)
  expect evening.tally.account(1).practiced == 12m - max(time, 6m)
}

test "if they can keep neither language after the switch, they use the one that they need most" {
  var tally = Tally {}
  tally.accounts[1] = Account { helped: 5m }
  lines: List<Text> = ["Ana: Spanish, Thai > Zulu", "Ben: Zulu, Thai > Spanish", "Cy: > Thai"]
  var evening = started(room_with(lines), tally)
  evening.advance(7m)
  evening.check_out(2)
  expect evening.room.tables[0].turns.second == "Spanish"
}

test "whatever happens, no two people who could talk are both left with the host" (
  crowd: [Skills; 9],
  steps: List<Step>,
) {
  var evening = started(room_of(crowd))
  for step in steps {
    take_step(edit evening, step)
    if evening.phase is :gathering { continue }

    waiting = evening.room.with_host()
    for a in waiting {
      for b in waiting { expect a == b or not can_talk(evening.room, [a, b]) }
    }
  }
}
