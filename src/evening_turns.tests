// Who gets a turn, and with whom, as the rounds go by.
import ./evening_fixtures { started, welcome }
import ./fixtures { Skills, exchange_room, room_of, room_with }
import ./room { PersonId, Room, Turns }
import ./tally { Account, Tally }

test "last week's debt is repaid after the first round, and then the turns are even again" {
  var tally = Tally {}
  tally.accounts[0] = Account { helped: 24m }
  tally.accounts[1] = Account { practiced: 24m }
  var evening = started(exchange_room(2), tally)
  evening.advance(12m)
  expect evening.tally.account(1).practiced_tonight == 6m
  evening.advance(each(24m, 36m, 48m))
  expect evening.tally.account(0).owed() == 0s and evening.tally.account(1).owed() == 0s
}

test "a debt is repaid even if a volunteer makes the two a trio" {
  var tally = Tally {}
  tally.accounts[0] = Account { helped: 24m }
  tally.accounts[1] = Account { practiced: 24m }
  lines: List<Text> = ["Ana: Spanish > English", "Ben: English > Spanish", "Vi: English, Spanish"]
  var evening = started(room_with(lines), tally)
  evening.advance(96m)
  expect evening.tally.account(each(0, 1)).owed() == 0s
}

test "a turn that was cut short by skipping doesn't count as a whole one" {
  var tally = Tally {}
  tally.accounts[0] = Account { helped: 24m }
  tally.accounts[1] = Account { practiced: 24m }
  var evening = started(exchange_room(2), tally)
  evening.advance(11m)
  evening.skip()
  expect evening.tally.account(1).practiced_tonight == 5m
  expect evening.round == 2 and evening.room.tables[0].turns.second == "Spanish"
}

test "a new volunteer is as fresh a partner as one who has helped for years" {
  var tally = Tally {}
  tally.accounts[1] = Account { helped: 20h }
  var evening = started(room_with(["Ken: > English, Thai", "Vi: English", "Noi: Thai"]), tally)
  for _ in 0..8 {
    pair = evening.room.tables[0].members
    evening.advance(12m)
    expect evening.room.tables[0].members != pair
  }
}

test "partners change even if that takes everyone moving at once" {
  // Each can help one neighbor, and be helped by the other.
  size = each(6, 8, 14)
  ring = List.filled_by(size, id => "P{id}: L{id} > L{(id + 1) % size}")
  var evening = started(room_with(ring))
  evening.advance(48m)
  for id in 0..size { expect evening.tally.account(id).practiced == 24m }
}

test "someone gets a turn with their second helper, if the first would cost another a seat" {
  var evening = started(room_with([
    "P0: Urdu > Czech", "P1: Zulu > Irish", "P2: Zulu > Greek", "P3: Urdu > Irish",
    "P4: Greek > Urdu", "P5: Czech > Zulu", "P6: Czech > Thai",
  ]))
  evening.advance(36m)
  expect evening.tally.account(4).practiced > 0s
}

test "the trio passes around the room" {
  var evening = started(exchange_room(7)), times_in_trio = Map<PersonId, Int>()
  for _ in 0..7 {
    expect evening.room.tables.map(table => table.members.size).sorted() == [2, 2, 3]
    trio = try evening.room.tables.first_where(table => table.members.size == 3)
    for id in trio.members { times_in_trio.increment(id) }
    evening.advance(12m)
  }

  expect times_in_trio.size == 7 and times_in_trio.all((_, times) => times <= 5)
}

test "a trio's second half goes to the one who helped in the first" {
  evening = started(room_with([
    "Ben: English > Spanish, French",
    "Bo: English > Spanish, French",
    "Ana: Spanish, French > English",
  ]))
  expect evening.room.tables.map(table => table.turns)
    == [Turns { first: "Spanish", second: "English" }]
}

test "nobody in a trio gives up their half to repay a debt before they've had a turn tonight" {
  var tally = Tally {}
  for id in [0, 1] { tally.accounts[id] = Account { helped: 1h } }
  tally.accounts[2] = Account { practiced: 1h }
  lines: List<Text> = ["Ben: English > Spanish", "Bo: English > Spanish", "Ana: Spanish > English"]
  expect started(room_with(lines), tally).room.tables.map(table => table.turns)
    == [Turns { first: "Spanish", second: "English" }]
}

// All three list the same three languages, and nine bits say who is practicing which.
fn trio_practicing(bits: Size) -> Room {
  room_of(List.filled_by(3, id => {
    var skills: Skills = [:lacks; 4]
    for at in 0..3 {
      skills[at] = if ((bits >> (3 * id + at)) & 1) == 1 { :practices } else { :speaks }
    }

    skills
  }))
}

test "in a trio's first round, no learner goes without while another practices throughout" {
  var tally = Tally {}
  for id in 0..3 {
    tally.accounts[id] = Account { practiced: 1h, helped: each(0h, 1h, 2h) }
  }

  for bits in 1..512 {
    var evening = started(trio_practicing(bits), tally)
    evening.advance(12m)
    learners =
      evening.room.present.keys().filter(id => not evening.room.people[id].practices.is_empty())
    times = learners.map(id => evening.tally.account(id).practiced_tonight)
    expect not (times.has(0m) and times.has(12m))
  }
}

test "a table that opens after the switch uses the language that it needs most" {
  var tally = Tally {}
  tally.accounts[3] = Account { helped: 5m }
  var evening = started(exchange_room(2), tally)
  evening.advance(7m)
  welcome(edit evening, "Ana: Spanish > English")
  welcome(edit evening, "Ben: English > Spanish")
  expect evening.room.tables[1].turns.second == "Spanish"
}

test "a table that opens just before the switch saves that language for the whole half" {
  var tally = Tally {}
  tally.accounts[3] = Account { helped: 30m }
  var evening = started(exchange_room(2), tally)
  evening.advance(6m - 10s)
  welcome(edit evening, "Ana: Spanish > English")
  welcome(edit evening, "Ben: English > Spanish")
  evening.advance(6m + 10s)
  expect evening.tally.account(2).practiced == 10s and evening.tally.account(3).practiced == 6m
}

test "however and whenever a pair forms, whoever is owed more gets no less of its time" (
  owed: (u8, u8),
  seconds: u16,
) {
  pair: List<Text> = ["Ana: Spanish, Thai, Urdu > Zulu", "Ben: Zulu, Thai, Welsh > Spanish"]

  // They arrive late, or each loses a partner, or they lose their trio's only learner.
  leavers: List<Text> = match each(0..3) {
    0 => []
    1 => ["Cy: > Urdu", "Di: > Welsh"]
    else => ["Cy: > Thai"]
  }

  var room = room_with(pair + leavers + ["Y: Mime", "Z: > Mime"]), tally = Tally {}

  // Beyond an hour or so, debts that are a minute apart may count as equal.
  tally.accounts[0] = Account { helped: 1m * (owed.0 % 60) }
  tally.accounts[1] = Account { helped: 1m * (owed.1 % 60) }
  if leavers.is_empty() { room.leave(0) }
  var evening = started(room, tally)
  time = 1s * (seconds % 720)
  evening.advance(time)
  if leavers.is_empty() { evening.check_in(0) }
  for at in 0..leavers.size { evening.check_out(2 + at) }
  evening.advance(12m - time)

  (ana, ben) = (evening.tally.account(0).practiced, evening.tally.account(1).practiced)
  expect ana + ben == 12m - time
  if tally.account(0).owed() > tally.account(1).owed() { expect ana >= ben }
  if tally.account(1).owed() > tally.account(0).owed() { expect ben >= ana }
}
