// The round clock, and what it counts. Who sits where is tested in evening_*.tests.
import random
import ./evening_fixtures { Step, groups_of, started, take_step, welcome }
import ./fixtures {
  Skills, beginners_room, club, exchange_room, person_from, room_of, room_with, trios_room,
}
import ./room { Turns }
import ./seating_model { can_swap_in, can_talk, fullest, may_use }
import ./tally { Account }

test "a round switches halfway, shows the next tables for a minute, and then opens them" {
  var evening = started(exchange_room(4))
  first_tables = evening.room.tables
  evening.advance(6m - 1ms)
  expect evening.half() is :first and evening.left_in_half() == 1ms
  evening.advance(1ms)
  expect evening.half() is :second and evening.left_in_half() == 6m
  evening.advance(5m - 1ms)
  expect evening.upcoming is none
  evening.advance(1ms)
  announced = try evening.upcoming
  expect evening.room.tables == first_tables

  evening.advance(61s)
  expect evening.round == 2 and evening.elapsed == 1s and evening.room.tables == announced

  // One of each pair stays where they are.
  for table in announced {
    earlier = try first_tables.first_where(other => other.number == table.number)
    expect table.members.count(id => earlier.members.has(id)) == 1
  }
}

test "an even exchange leaves nobody owed" {
  var evening = started(exchange_room(8))
  evening.advance(1h)
  expect evening.tally.account(each(0..8))
    == Account { practiced: 30m, helped: 30m, practiced_tonight: 30m }
}

test "time isn't counted before the start, in a pause or when it's skipped" {
  var evening = Evening(exchange_room(2), Tally {}, 12m)
  evening.advance(1h)
  evening.skip()
  evening.start_or_pause()
  evening.start_or_pause()
  evening.advance(1h)
  expect evening.round == 1 and evening.elapsed == 0s
  for _ in 0..3 { evening.skip() }
  expect evening.round == 2 and evening.phase is :paused and evening.tally.accounts.is_empty()
}

test "the clock doesn't start without a table" {
  expect started(room_with(["Ana: Spanish > English", "Ken: Japanese"])).phase is :gathering
}

test "a late arrival waits with the host until there's someone to talk to" {
  var evening = started(exchange_room(2))
  talking = evening.room.tables[0]
  evening.advance(2m)
  welcome(edit evening, "Ana: Spanish > English")
  expect evening.room.tables == [talking] and evening.room.with_host().keys() == [2]
  welcome(edit evening, "Ben: English > Spanish")
  expect evening.room.tables is [first, second]
    and first == talking
    and second.number == 2
    and second.members == [2, 3]
    and second.turns.first != second.turns.second
}

test "a table keeps its number when another closes, and the next to open takes the free one" {
  var evening = started(room_with(["Ana: Spanish > English", "Ben: English > Spanish"]))
  welcome(edit evening, "Al: Spanish > English")
  welcome(edit evening, "Bo: English > Spanish")
  expect evening.numbers() == [(1, [0, 1]), (2, [2, 3])]
  for id in [0, 1] { evening.check_out(id) }
  expect evening.numbers() == [(2, [2, 3])]
  welcome(edit evening, "Noi: Thai")
  welcome(edit evening, "Tim: > Thai")
  expect evening.round == 1 and evening.numbers() == [(1, [4, 5]), (2, [2, 3])]
}

fn Evening.numbers(self) -> List<(Size, List<PersonId>)> {
  @room.tables.map(table => (table.number, table.members)).sorted()
}

test "two of a trio carry on when the third leaves" {
  var evening = started(exchange_room(3))
  trio = evening.room.tables[0]
  evening.check_out(2)
  expect evening.room.tables == [Table { ..trio, members: [0, 1] }]
}

test "they drop a language that only the third was practicing" {
  var evening = started(exchange_room(3))
  evening.check_out(1)
  expect evening.room.tables[0].turns.during(each(Half.all)) == "English"
}

fn trio_in_english() -> Evening {
  started(room_with(["Ana: Spanish > English", "Ben: English > Spanish", "Cy: Urdu > English"]))
}

test "two who are left of a trio that didn't switch each get a turn" {
  var evening = trio_in_english()
  time = each(0m, 3m, 6m, 8m)
  evening.advance(time)
  evening.check_out(2)
  evening.advance(12m - time)
  expect evening.tally.account(0).practiced == max(time, 6m)
  expect evening.tally.account(1).practiced == 12m - max(time, 6m)
}

test "if they can keep neither language after the switch, they use the one that they need most" {
  var tally = Tally {}
  tally.accounts[1] = Account { helped: 5m }
  lines: List<Text> = ["Ana: Spanish, Thai > Zulu", "Ben: Zulu, Thai > Spanish", "Cy: > Thai"]
  var evening = started(room_with(lines), tally)
  evening.advance(7m)
  evening.check_out(2)
  expect evening.room.tables[0].turns.second == "Spanish"
}

test "someone whose partner leaves goes to whoever is waiting, or else to the host" {
  var evening = started(exchange_room(2))
  welcome(edit evening, "Ana: Spanish > English")
  evening.check_out(0)
  expect evening.room.tables.map(table => table.members) == [[1, 2]]
  evening.check_out(1)
  expect evening.room.with_host().keys() == [2]
  evening.advance(12m)
  expect evening.phase is :gathering
}

test "mending a misspelled language finds someone a table" {
  var evening = started(room_with(["A: Thai", "B: > Thai", "Ana: Spansh", "Ben: > Spanish"]))
  evening.amend(2, person_from("Ana: Spanish"))
  expect evening.room.with_host().is_empty()
}

test "a beginner and another learner wait until a speaker makes them a trio" {
  var evening = started(club("Ben* Lee"))
  expect evening.phase is :gathering and evening.places().with_host == Set.of([0, 1])
  welcome(edit evening, "Ana: Spanish > English")
  evening.start_or_pause()
  expect evening.room.tables == [
    Table { number: 1, members: [0, 1, 2], turns: Turns { first: "Spanish", second: "English" } },
  ]
  evening.advance(12m)
  expect evening.tally.account(each(0..3))
    == Account { practiced: 6m, helped: 6m, practiced_tonight: 6m }
}

test "two speakers take four beginners in two trios" {
  groups = groups_of(started(club("Ana Al Ben* Bo* Bea* Bill*")))
  expect groups is [[0, _, _], [1, _, _]]
}

test "the only speaker goes to the beginner, and the other learners pair up" {
  expect groups_of(started(club("Ana Ben* Lee Liz"))) == [[0, 1], [2, 3]]
}

test "everyone is seated, even if that takes two trios with just the right people" {
  six = started(room_with([
    "Al: French > English > Polish",
    "Bo: Spanish > Polish",
    "Cy: English > French, Spanish > French",
    "Di: Polish",
    "Ed: Spanish",
    "Flo: French > > Polish",
  ]))
  expect six.languages() == [([0, 3, 5], "Polish", "Polish"), ([1, 2, 4], "Spanish", "Spanish")]

  eight = started(room_with([
    "Al: French > > Urdu",
    "Bo: Thai",
    "Cy: > > Spanish",
    "Di: Spanish > > French",
    "Ed: Spanish > > Thai",
    "Flo: English > > Thai",
    "Gus: Thai > English > Spanish",
    "Hal: > English, Spanish > English",
  ]))
  expect eight.languages() == [
    ([0, 3], "French", "French"),
    ([1, 5, 6], "Thai", "Thai"),
    ([2, 4, 7], "Spanish", "Spanish"),
  ]
}

fn Evening.languages(self) -> List<(List<PersonId>, Text, Text)> {
  @room.tables.map(table => (table.members, table.turns.first, table.turns.second)).sorted()
}

test "a beginner's trio ends when its speaker leaves, and opens again with another" {
  var evening = started(club("Ben* Lee Ana"))
  evening.advance(2m)
  evening.check_out(2)
  expect evening.room.tables.is_empty() and evening.room.with_host() == Set.of([0, 1])
  welcome(edit evening, "Al: Spanish > English")
  expect evening.room.tables is [trio]
    and trio.members == [0, 1, 3]
    and Set.of([trio.turns.first, trio.turns.second]) == Set.of(["Spanish", "English"])
}

test "the two who are left change at once to a language that they may still use" {
  var evening = started(room_with([
    "Ben: English > French > Spanish",
    "Lee: English > Spanish, French",
    "Ana: Spanish > English",
  ]))
  evening.advance(each(2m, 8m))
  evening.check_out(2)
  expect evening.room.tables
    == [Table { number: 1, members: [0, 1], turns: Turns { first: "French", second: "French" } }]
}

test "a new mark leaves a table alone, but counts for the next ones, even once they're announced" {
  var evening = started(club("Lee Liz"))
  evening.advance(11m + 30s)
  tables = evening.room.tables
  evening.amend(0, person_from("Lee: English > > Spanish"))
  expect evening.room.tables == tables and evening.phase is :running
  expect evening.upcoming == some([])
  evening.advance(30s)
  expect evening.phase is :gathering and evening.places().with_host == Set.of([0, 1])
  evening.amend(0, person_from("Lee: English > Spanish"))
  evening.start_or_pause()
  expect evening.round == 2 and evening.room.tables == tables
}

test "late beginners wait with the host until neither has a mark" {
  var evening = started(club("Lee Liz"))
  talking = evening.room.tables[0]
  evening.advance(2m)
  welcome(edit evening, "Ben: English > > Spanish")
  welcome(edit evening, "Bo: English > > Spanish")
  expect evening.room.tables == [talking]
  evening.amend(3, person_from("Bo: English > Spanish"))
  expect evening.room.tables == [talking]
  evening.amend(2, person_from("Ben: English > Spanish"))
  expect evening.room.tables == [talking, Table { ..talking, number: 2, members: [2, 3] }]
}

// Ben and Bo are each owed an hour, and Bea is an hour ahead.
fn one_speaker_for_three() -> Evening {
  var tally = Tally {}
  for id in [1, 2] { tally.accounts[id] = Account { helped: 1h } }
  tally.accounts[3] = Account { practiced: 1h }
  started(club("Ana Ben* Bo* Bea*"), tally)
}

test "the wait is shared before debts are repaid" {
  var evening = one_speaker_for_three(), waited = Set<PersonId>()
  for _ in 0..6 {
    expect groups_of(evening) is [[0, _, _]]
    expect evening.room.with_host().size == 1 and evening.room.with_host() != waited
    waited = evening.room.with_host()
    evening.advance(12m)
  }
}

test "the seat that's given up is that of whoever needs it least" {
  var tally = Tally {}
  neediest = each(1, 2)
  tally.accounts[neediest] = Account { helped: 1h }
  tally.accounts[3] = Account { practiced: 10h }
  var evening = started(club("Ana Ben* Bo* Bea*"), tally)
  evening.advance(12m)
  expect groups_of(evening) == [[0, neediest, 3]]
}

test "the wait is shared even if that costs someone every turn, and then they're named" {
  var evening = started(room_with([
    "Ana: Spanish > English",
    "Ben: English > > Spanish",
    "Bo: English > > Spanish",
    "Bea: English > > Spanish",
    "Vi: English",
  ]))
  waiter = evening.room.with_host().keys()[0]
  evening.advance(95m)
  expect evening.missing_out() == [waiter] and evening.tally.account(waiter).owed() == 47m
}

test "a wait counts though they've been away since, or the clock has stopped" {
  var evening = one_speaker_for_three()
  expect evening.room.with_host().keys() == [3]
  id = each(0, 3)
  evening.check_out(id)
  for _ in 0..(if id == 0 { 3 } else { 2 }) { evening.skip() }
  evening.check_in(id)
  if evening.phase is :gathering { evening.start_or_pause() } else { evening.skip() }
  expect evening.round == 2 and evening.room.table_of(3) is not none
}

test "whatever happens, no two people who could talk are both left with the host" (
  crowd: [Skills; 9],
  steps: List<Step>,
) {
  var evening = started(room_of(crowd))
  for step in steps {
    take_step(edit evening, step)
    if evening.phase is :gathering { continue }

    waiting = evening.room.with_host()
    for a in waiting {
      for b in waiting { expect a == b or not can_talk(evening.room, [a, b]) }
    }
  }
}

test "whatever happens, no table opens or carries on with a beginner and no speaker" (
  crowd: [Skills; 9],
  steps: List<Step>,
) {
  var evening = Evening(room_of(crowd), Tally {}, 12m)
  for step in [Step.start_or_pause] + steps {
    before = evening
    take_step(edit evening, step)
    is_new_round = evening.round != before.round
    opened = evening.room.tables.filter(table => is_new_round or not before.room.tables.has(table))
    for table in opened + (evening.upcoming else []) {
      expect Half.all.all(half => may_use(evening.room, table.members, table.turns.during(half)))
    }
  }
}

test "whatever has happened, a round starts with all the tables and seats that it can have" (
  crowd: [Skills; 8],
  steps: List<Step>,
  last_minute: [Step; 3],
) {
  var evening = started(room_of(crowd))
  for step in steps { take_step(edit evening, step) }

  // People who come and go after the tables are announced are the hardest to fit in.
  while evening.upcoming is none { evening.skip() }
  for step in last_minute.filter(one => one is :come_or_go(_) | :amend(_, _) | :ask(_, _)) {
    take_step(edit evening, step)
  }

  if evening.phase is :gathering { evening.start_or_pause() } else { evening.skip() }

  room = evening.room
  expect evening.elapsed == 0s
  expect (room.tables.size, groups_of(evening).flatten().size) == fullest(room, room.present.keys())
  for table in room.tables.filter(one => one.members.size == 2) {
    for id in room.with_host() { expect not can_talk(room, table.members + [id]) }
  }
}

test "in a room of up to ten, each round starts with as many tables and then seats as any seating" {
  var rng = random.new(each(1..=8))
  for _ in 0..150 {
    var evening = started(trios_room(edit rng, 6 + rng.below(5)))
    for _ in 0..3 {
      room = evening.room
      expect (room.tables.size, groups_of(evening).flatten().size)
        == fullest(room, room.present.keys())
      evening.advance(11m + 30s)
      for _ in 0..rng.below(3) {
        (a, b) = (u8(rng.below(10)), u8(rng.below(10)))
        take_step(edit evening, if rng.below(2) == 0 { :come_or_go(a) } else { :ask(a, b) })
      }

      if evening.phase is :gathering { evening.start_or_pause() } else { evening.skip() }
    }
  }
}

test "whatever happens, nobody starts two rounds with the host if a swap would share the wait" (
  seed: Int,
  steps: List<Step>,
) {
  var rng = random.new(seed)
  var evening = started(beginners_room(edit rng, each(4, 7, 10))), waited = evening.room.with_host()
  for step in steps + List.filled(9, Step.skip) {
    round = evening.round

    // A longer wait could pass the starts of two rounds.
    take_step(edit evening, if step is :wait(n) { :wait(n / 2) } else { step })
    if evening.round == round { continue }

    room = evening.room
    others = room.present.keys().filter(id => not waited.has(id))
    for id in room.with_host().intersection(waited) {
      expect not can_swap_in(room, groups_of(evening), id, others)
    }

    waited = room.with_host()
  }
}

test "from round 2, those missing out are the learners who would end the round with no practice" (
  crowd: [Skills; 6],
  steps: List<Step>,
) {
  var evening = started(room_of(crowd))
  for step in steps {
    take_step(edit evening, step)
    var later = copy evening
    if later.phase is not :running { later.start_or_pause() }
    later.advance(12m - later.elapsed)
    learners =
      evening.room.present.keys().filter(id => not evening.room.people[id].practices.is_empty())
    expect evening.missing_out() == learners.sorted()
      .filter(id => evening.round >= 2 and later.tally.account(id).practiced == 0s)
  }
}

test "the tally agrees with someone who watches the room" (crowd: [Skills; 5], steps: List<Step>) {
  var evening = started(room_of(crowd)), watched = copy evening
  var practiced = List.filled(5, 0s), helped = List.filled(5, 0s)
  for step in steps {
    take_step(edit evening, step)
    :wait(ticks) = step else {
      take_step(edit watched, step)
      continue
    }

    for _ in 0..ticks {
      if watched.phase is not :running { break }
      for table in watched.room.tables {
        language = if watched.elapsed < 6m { table.turns.first } else { table.turns.second }
        speakers = table.members.filter(id => watched.room.people[id].speaks.has(language))
        if speakers == table.members { continue }
        for id in table.members {
          if speakers.has(id) or speakers.is_empty() { helped[id] += 5s }
          if not speakers.has(id) { practiced[id] += 5s }
        }
      }

      watched.advance(5s)
    }
  }

  for id in 0..5 {
    account = evening.tally.account(id)
    expect (account.practiced, account.helped) == (practiced[id], helped[id])
  }
}
