// The round clock, and what it counts. Who sits where is tested in evening_*.tests.
import ./evening_fixtures { Step, started, take_step, welcome }
import ./fixtures { Skills, exchange_room, person_from, room_of, room_with }
import ./seating_model { can_talk }
import ./tally { Account }

test "a round switches halfway, shows the next tables for a minute, and then opens them" {
  var evening = started(exchange_room(4))
  first_tables = evening.room.tables
  evening.advance(6m - 1ms)
  expect evening.half() is :first and evening.left_in_half() == 1ms
  evening.advance(1ms)
  expect evening.half() is :second and evening.left_in_half() == 6m
  evening.advance(5m - 1ms)
  expect evening.upcoming is none
  evening.advance(1ms)
  announced = try evening.upcoming
  expect evening.room.tables == first_tables

  evening.advance(61s)
  expect evening.round == 2 and evening.elapsed == 1s and evening.room.tables == announced

  // One of each pair stays where they are.
  for table in announced {
    earlier = try first_tables.first_where(other => other.number == table.number)
    expect table.members.count(id => earlier.members.has(id)) == 1
  }
}

test "an even exchange leaves nobody owed" {
  var evening = started(exchange_room(8))
  evening.advance(1h)
  expect evening.tally.account(each(0..8))
    == Account { practiced: 30m, helped: 30m, practiced_tonight: 30m }
}

test "time isn't counted before the start, in a pause or when it's skipped" {
  var evening = Evening(exchange_room(2), Tally {}, 12m)
  evening.advance(1h)
  evening.skip()
  evening.start_or_pause()
  evening.start_or_pause()
  evening.advance(1h)
  expect evening.round == 1 and evening.elapsed == 0s
  for _ in 0..3 { evening.skip() }
  expect evening.round == 2 and evening.phase is :paused and evening.tally.accounts.is_empty()
}

test "the clock doesn't start without a table" {
  expect started(room_with(["Ana: Spanish > English", "Ken: Japanese"])).phase is :gathering
}

test "a late arrival waits with the host until there's someone to talk to" {
  var evening = started(exchange_room(2))
  talking = evening.room.tables[0]
  evening.advance(2m)
  welcome(edit evening, "Ana: Spanish > English")
  expect evening.room.tables == [talking] and evening.room.with_host().keys() == [2]
  welcome(edit evening, "Ben: English > Spanish")
  expect evening.room.tables is [first, second]
    and first == talking
    and second.number == 2
    and second.members == [2, 3]
    and second.turns.first != second.turns.second
}

test "a table keeps its number when another closes, and the next to open takes the free one" {
  var evening = started(room_with(["Ana: Spanish > English", "Ben: English > Spanish"]))
  welcome(edit evening, "Al: Spanish > English")
  welcome(edit evening, "Bo: English > Spanish")
  expect evening.numbers() == [(1, [0, 1]), (2, [2, 3])]
  for id in [0, 1] { evening.check_out(id) }
  expect evening.numbers() == [(2, [2, 3])]
  welcome(edit evening, "Noi: Thai")
  welcome(edit evening, "Tim: > Thai")
  expect evening.round == 1 and evening.numbers() == [(1, [4, 5]), (2, [2, 3])]
}

fn Evening.numbers(self) -> List<(Size, List<PersonId>)> {
  @room.tables.map(table => (table.number, table.members)).sorted()
}

test "two of a trio carry on when the third leaves" {
  var evening = started(exchange_room(3))
  trio = evening.room.tables[0]
  evening.check_out(2)
  expect evening.room.tables == [Table { ..trio, members: [0, 1] }]
}

test "they drop a language that only the third was practicing" {
  var evening = started(exchange_room(3))
  evening.check_out(1)
  expect evening.room.tables[0].turns.during(each(Half.all)) == "English"
}

fn trio_in_english() -> Evening {
  started(room_with(["Ana: Spanish > English", "Ben: English > Spanish", "Cy: Urdu > English"]))
}

test "two who are left of a trio that didn't switch each get a turn" {
  var evening = trio_in_english()
  time = each(0m, 3m, 6m, 8m)
  evening.advance(time)
  evening.check_out(2)
  evening.advance(12m - time)
  expect evening.tally.account(0).practiced == max(time, 6m)
  expect evening.tally.account(1).practiced == 12m - max(time, 6m)
}

test "if they can keep neither language after the switch, they use the one that they need most" {
  var tally = Tally {}
  tally.accounts[1] = Account { helped: 5m }
  lines: List<Text> = ["Ana: Spanish, Thai > Zulu", "Ben: Zulu, Thai > Spanish", "Cy: > Thai"]
  var evening = started(room_with(lines), tally)
  evening.advance(7m)
  evening.check_out(2)
  expect evening.room.tables[0].turns.second == "Spanish"
}

test "someone whose partner leaves goes to whoever is waiting, or else to the host" {
  var evening = started(exchange_room(2))
  welcome(edit evening, "Ana: Spanish > English")
  evening.check_out(0)
  expect evening.room.tables.map(table => table.members) == [[1, 2]]
  evening.check_out(1)
  expect evening.room.with_host().keys() == [2]
  evening.advance(12m)
  expect evening.phase is :gathering
}

test "mending a misspelled language finds someone a table" {
  var evening = started(room_with(["A: Thai", "B: > Thai", "Ana: Spansh", "Ben: > Spanish"]))
  evening.amend(2, person_from("Ana: Spanish"))
  expect evening.room.with_host().is_empty()
}

test "whatever happens, no two people who could talk are both left with the host" (
  crowd: [Skills; 9],
  steps: List<Step>,
) {
  var evening = started(room_of(crowd))
  for step in steps {
    take_step(edit evening, step)
    if evening.phase is :gathering { continue }

    waiting = evening.room.with_host()
    for a in waiting {
      for b in waiting { expect a == b or not can_talk(evening.room, [a, b]) }
    }
  }
}

test "from round 2, those missing out are the learners who would end the round with no practice" (
  crowd: [Skills; 6],
  steps: List<Step>,
) {
  var evening = started(room_of(crowd))
  for step in steps {
    take_step(edit evening, step)
    var later = copy evening
    if later.phase is not :running { later.start_or_pause() }
    later.advance(12m - later.elapsed)
    learners =
      evening.room.present.keys().filter(id => not evening.room.people[id].practices.is_empty())
    expect evening.missing_out() == learners.sorted()
      .filter(id => evening.round >= 2 and later.tally.account(id).practiced == 0s)
  }
}

test "the tally agrees with someone who watches the room" (crowd: [Skills; 5], steps: List<Step>) {
  var evening = started(room_of(crowd)), watched = copy evening
  var practiced = List.filled(5, 0s), helped = List.filled(5, 0s)
  for step in steps {
    take_step(edit evening, step)
    :wait(ticks) = step else {
      take_step(edit watched, step)
      continue
    }

    for _ in 0..ticks {
      if watched.phase is not :running { break }
      for table in watched.room.tables {
        language = if watched.elapsed < 6m { table.turns.first } else { table.turns.second }
        speakers = table.members.filter(id => watched.room.people[id].speaks.has(language))
        if speakers == table.members { continue }
        for id in table.members {
          if speakers.has(id) or speakers.is_empty() { helped[id] += 5s }
          if not speakers.has(id) { practiced[id] += 5s }
        }
      }

      watched.advance(5s)
    }
  }

  for id in 0..5 {
    account = evening.tally.account(id)
    expect (account.practiced, account.helped) == (practiced[id], helped[id])
  }
}
