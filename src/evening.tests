import ./fixtures { exchange_room, room_with }
import ./tally { Account }

fn started(take room: Room, take tally: Tally = Tally {}) -> Evening {
  var evening = Evening(room, tally, 12m)
  evening.start_or_pause()
  evening
}

test "a round switches halfway, shows the next tables for a minute, and then opens them" {
  var evening = started(exchange_room(4))
  first_tables = evening.room.tables
  evening.advance(6m - 1ms)
  expect evening.half() is :first and evening.left_in_half() == 1ms
  evening.advance(1ms)
  expect evening.half() is :second and evening.left_in_half() == 6m
  evening.advance(5m - 1ms)
  expect evening.upcoming is none
  evening.advance(1ms)
  announced = try evening.upcoming
  expect evening.room.tables == first_tables

  evening.advance(61s)
  expect evening.round == 2 and evening.elapsed == 1s and evening.room.tables == announced

  // One of each pair stays where they are.
  for table in announced {
    earlier = try first_tables.first_where(other => other.number == table.number)
    expect table.members.count(id => earlier.members.has(id)) == 1
  }
}

test "an even exchange leaves nobody owed" {
  var evening = started(exchange_room(8))
  evening.advance(1h)
  expect evening.tally.account(each(0..8))
    == Account { practiced: 30m, helped: 30m, practiced_tonight: 30m }
}

test "time isn't counted before the start, in a pause or when it's skipped" {
  var evening = Evening(exchange_room(2), Tally {}, 12m)
  evening.advance(1h)
  evening.skip()
  evening.start_or_pause()
  evening.start_or_pause()
  evening.advance(1h)
  expect evening.round == 1 and evening.elapsed == 0s
  for _ in 0..3 { evening.skip() }
  expect evening.round == 2 and evening.phase is :paused and evening.tally.accounts.is_empty()
}

test "the clock doesn't start without a table" {
  expect started(room_with(["Ana: Spanish > English", "Ken: Japanese"])).phase is :gathering
}

test "last week's debt is repaid, and then the turns are even again" {
  var tally = Tally {}
  tally.accounts[0] = Account { helped: 24m }
  tally.accounts[1] = Account { practiced: 24m }
  var evening = started(exchange_room(2), tally)
  evening.advance(each(24m, 36m, 48m))
  expect evening.tally.account(0).owed() == 0s and evening.tally.account(1).owed() == 0s
}

test "the trio passes around the room" {
  var evening = started(exchange_room(7)), times_in_trio = Map<PersonId, Int>()
  for _ in 0..7 {
    expect evening.room.tables.map(table => table.members.size).sorted() == [2, 2, 3]
    trio = try evening.room.tables.first_where(table => table.members.size == 3)
    for id in trio.members { times_in_trio.increment(id) }
    evening.advance(12m)
  }

  expect times_in_trio.size == 7 and times_in_trio.all((_, times) => times <= 5)
}
