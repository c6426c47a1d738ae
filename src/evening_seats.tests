// Who has a seat when a round starts, and who waits with the host.
import random
import ./evening { Evening }
import ./evening_fixtures { Step, groups_of, started, take_step }
import ./fixtures { Skills, beginners_room, club, room_of, room_with, trios_room }
import ./room { PersonId }
import ./seating_model { can_swap_in, can_talk, fullest }
import ./tally { Account, Tally }

test "everyone is seated, even if that takes two trios with just the right people" {
  six = started(room_with([
    "Al: French > English > Polish",
    "Bo: Spanish > Polish",
    "Cy: English > French, Spanish > French",
    "Di: Polish",
    "Ed: Spanish",
    "Flo: French > > Polish",
  ]))
  expect six.languages() == [([0, 3, 5], "Polish", "Polish"), ([1, 2, 4], "Spanish", "Spanish")]

  eight = started(room_with([
    "Al: French > > Urdu",
    "Bo: Thai",
    "Cy: > > Spanish",
    "Di: Spanish > > French",
    "Ed: Spanish > > Thai",
    "Flo: English > > Thai",
    "Gus: Thai > English > Spanish",
    "Hal: > English, Spanish > English",
  ]))
  expect eight.languages() == [
    ([0, 3], "French", "French"),
    ([1, 5, 6], "Thai", "Thai"),
    ([2, 4, 7], "Spanish", "Spanish"),
  ]
}

fn Evening.languages(self) -> List<(List<PersonId>, Text, Text)> {
  @room.tables.map(table => (table.members, table.turns.first, table.turns.second)).sorted()
}

test "whatever has happened, a round starts with all the tables and seats that it can have" (
  crowd: [Skills; 8],
  steps: List<Step>,
  last_minute: [Step; 3],
) {
  var evening = started(room_of(crowd))
  for step in steps { take_step(edit evening, step) }

  // People who come and go after the tables are announced are the hardest to fit in.
  while evening.upcoming is none { evening.skip() }
  for step in last_minute.filter(one => one is :come_or_go(_) | :amend(_, _) | :ask(_, _)) {
    take_step(edit evening, step)
  }

  if evening.phase is :gathering { evening.start_or_pause() } else { evening.skip() }

  room = evening.room
  expect evening.elapsed == 0s
  expect (room.tables.size, groups_of(evening).flatten().size) == fullest(room, room.present.keys())
  for table in room.tables.filter(one => one.members.size == 2) {
    for id in room.with_host() { expect not can_talk(room, table.members + [id]) }
  }
}

test "in a room of up to ten, each round starts with as many tables and then seats as any seating" {
  var rng = random.new(each(1..=8))
  for _ in 0..150 {
    var evening = started(trios_room(edit rng, 6 + rng.below(5)))
    for _ in 0..3 {
      room = evening.room
      expect (room.tables.size, groups_of(evening).flatten().size)
        == fullest(room, room.present.keys())
      evening.advance(11m + 30s)
      for _ in 0..rng.below(3) {
        (a, b) = (u8(rng.below(10)), u8(rng.below(10)))
        take_step(edit evening, if rng.below(2) == 0 { :come_or_go(a) } else { :ask(a, b) })
      }

      if evening.phase is :gathering { evening.start_or_pause() } else { evening.skip() }
    }
  }
}

// Ben and Bo are each owed an hour, and Bea is an hour ahead.
fn one_speaker_for_three() -> Evening {
  var tally = Tally {}
  for id in [1, 2] { tally.accounts[id] = Account { helped: 1h } }
  tally.accounts[3] = Account { practiced: 1h }
  started(club("Ana Ben* Bo* Bea*"), tally)
}

test "the wait is shared before debts are repaid" {
  var evening = one_speaker_for_three(), waited = Set<PersonId>()
  for _ in 0..6 {
    expect groups_of(evening) is [[0, _, _]]
    expect evening.room.with_host().size == 1 and evening.room.with_host() != waited
    waited = evening.room.with_host()
    evening.advance(12m)
  }
}

test "the seat that's given up is that of whoever needs it least" {
  var tally = Tally {}
  neediest = each(1, 2)
  tally.accounts[neediest] = Account { helped: 1h }
  tally.accounts[3] = Account { practiced: 10h }
  var evening = started(club("Ana Ben* Bo* Bea*"), tally)
  evening.advance(12m)
  expect groups_of(evening) == [[0, neediest, 3]]
}

test "the wait is shared even if that costs someone every turn, and then they're named" {
  var evening = started(room_with([
    "Ana: Spanish > English",
    "Ben: English > > Spanish",
    "Bo: English > > Spanish",
    "Bea: English > > Spanish",
    "Vi: English",
  ]))
  waiter = evening.room.with_host().keys()[0]
  evening.advance(95m)
  expect evening.missing_out() == [waiter] and evening.tally.account(waiter).owed() == 47m
}

test "a wait counts though they've been away since, or the clock has stopped" {
  var evening = one_speaker_for_three()
  expect evening.room.with_host().keys() == [3]
  id = each(0, 3)
  evening.check_out(id)
  for _ in 0..(if id == 0 { 3 } else { 2 }) { evening.skip() }
  evening.check_in(id)
  if evening.phase is :gathering { evening.start_or_pause() } else { evening.skip() }
  expect evening.round == 2 and evening.room.table_of(3) is not none
}

test "whatever happens, nobody starts two rounds with the host if a swap would share the wait" (
  seed: Int,
  steps: List<Step>,
) {
  var rng = random.new(seed)
  var evening = started(beginners_room(edit rng, each(4, 7, 10))), waited = evening.room.with_host()
  for step in steps + List.filled(9, Step.skip) {
    round = evening.round

    // A longer wait could pass the starts of two rounds.
    take_step(edit evening, if step is :wait(n) { :wait(n / 2) } else { step })
    if evening.round == round { continue }

    room = evening.room
    others = room.present.keys().filter(id => not waited.has(id))
    for id in room.with_host().intersection(waited) {
      expect not can_swap_in(room, groups_of(evening), id, others)
    }

    waited = room.with_host()
  }
}
