// What happens to the next tables once the arrows have shown them.
import random
import ./evening { Evening }
import ./evening_fixtures { ask, groups_of, started, welcome }
import ./fixtures { beginners_room, exchange_room, person_from, room_with, sparse_room, twins_room }
import ./room { Room }
import ./tally { Account, Tally }

test "someone who comes in the last second is in the next round, and someone who goes isn't" {
  var evening = started(exchange_room(3))
  evening.advance(12m - 1s)
  welcome(edit evening, "Ana: Spanish > English")
  evening.check_out(0)
  evening.advance(1s)
  expect evening.room.tables.map(table => table.members) == [[1, 2, 3]]
}

test "an arrival who matches nobody changes nobody's next table" {
  var evening = started(room_with([
    "P0: Zulu > Irish", "P1: Urdu > Czech", "P2: Zulu > Greek", "P3: Greek > Urdu",
    "P4: Greek > Thai", "P5: Czech > Greek", "P6: Czech > Urdu", "P7: Zulu > Irish",
    "P8: Irish > Czech", "P9: Thai > Zulu", "P10: Thai > Urdu", "P11: Czech > Urdu",
  ]))
  evening.advance(11m + 30s)
  announced = evening.upcoming
  welcome(edit evening, "Ken: Japanese")
  expect evening.upcoming == announced
}

test "an announced table gives way to someone who waited, and now can swap" {
  var evening = started(room_with(["Ken: Japanese, Korean", "A: > Japanese", "B: > Corean"]))
  evening.advance(11m + 30s)
  expect evening.upcoming is some([table]) and table.members == [0, 1]
  evening.amend(2, person_from("B: > Korean"))
  evening.advance(30s)
  expect groups_of(evening) == [[0, 2]]
}

// Ken, who matches nobody, arrives in the last minute. Then a partner for him comes, and he leaves.
fn expect_tables_stand(before: Evening) {
  announced = before.upcoming else panic("no tables are announced")
  var evening = copy before
  welcome(edit evening, "Ken: Japanese")
  expect evening.upcoming is some(tables) and Set.of(tables) == Set.of(announced)
  welcome(edit evening, "Lu: > Japanese")
  expect evening.upcoming is some(more) and announced.all(table => more.has(table))
  evening.check_out(before.room.people.size)
  expect evening.upcoming is some(fewer) and Set.of(fewer) == Set.of(announced)
  expect evening.request() == before.request()
}

fn in_last_minute(round: Int, take room: Room, take tally: Tally = Tally {}) -> Evening {
  var evening = started(room, tally)
  evening.advance(12m * round - 30s)
  evening
}

test "announced tables stand while people come and go who share no language with them" {
  var rng = random.new(each(1..=15))
  for _ in 0..100 {
    expect_tables_stand(in_last_minute(1, sparse_room(edit rng, 6 + rng.below(15))))
  }
}

test "they also stand where tallies are being leveled" {
  var rng = random.new(each(1..=3))
  for _ in 0..100 {
    room = twins_room(edit rng, 4 + rng.below(9))
    var tally = Tally {}
    for id in room.present {
      tally.accounts[id] = Account { practiced: 1m * rng.below(600) }
    }

    expect_tables_stand(in_last_minute(2, room, tally))
  }
}

test "they also stand where the wait is being shared" {
  var rng = random.new(each(1..=5))
  for _ in 0..100 {
    expect_tables_stand(in_last_minute(2, beginners_room(edit rng, 6 + rng.below(15))))
  }
}

test "they also stand around a request" {
  var rng = random.new(each(1..=5))
  for n in 0..100 {
    size = 6 + rng.below(15)
    room = if n % 2 == 0 { beginners_room(edit rng, size) } else { sparse_room(edit rng, size) }
    var evening = in_last_minute(2, room)
    ask(edit evening, 0, 1)
    expect_tables_stand(evening)
  }
}
