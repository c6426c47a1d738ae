// The host's request, from when it's made until its round starts.
import random
import ./evening { Evening }
import ./evening_fixtures { Step, ask, groups_of, next_groups_of, started, take_step, welcome }
import ./fixtures {
  Skills, beginners_room, club, exchange_room, person_from, room_of, room_with, sparse_room,
  trios_room,
}
import ./request { Request }
import ./room { PersonId, Turns }
import ./seating_model { every_seating, is_allowed }
import ./tally { Account, Tally }

// Ana and Lee start round 1, and Al and Liz then arrive and open table 2.
fn two_pairs() -> Evening {
  var evening = started(club("Ana Lee"))
  welcome(edit evening, "Al: Spanish > English")
  welcome(edit evening, "Liz: English > Spanish")
  evening
}

test "a request comes before fresh partners, for one round" {
  var evening = two_pairs()
  evening.advance(2m)
  ask(edit evening, 0, 1)
  expect evening.upcoming is none
  evening.advance(10m)
  expect evening.round == 2 and groups_of(evening) == [[0, 1], [2, 3]] and evening.request() is none
  evening.advance(12m)
  expect groups_of(evening) == [[0, 3], [1, 2]] and evening.setback is none
}

test "a request comes before a debt, and its table's time is worked out as at any other" {
  var tally = Tally {}
  tally.accounts[1] = Account { practiced: 1h }
  tally.accounts[2] = Account { helped: 1h }
  var evening = Evening(
    room_with([
      "Ana: Spanish > English",
      "Ben: English > Spanish",
      "Bo: English > Spanish",
      "Lee: English > Spanish",
    ]),
    tally,
    12m,
  )
  expect next_groups_of(evening) == some([[0, 2], [1, 3]])
  ask(edit evening, 0, 1)
  evening.start_or_pause()
  expect groups_of(evening) == [[0, 1], [2, 3]]
  expect evening.room.table_of(2)?.turns == Turns { first: "Spanish", second: "Spanish" }
  evening.advance(12m)
  expect evening.tally.account(1) == Account { practiced: 66m, helped: 6m, practiced_tonight: 6m }
}

test "a request that can't be met is refused, and the earlier one stands" {
  var evening = started(club("Ana Ben* Bo* Lee Liz"))
  evening.advance(each(2m, 11m + 30s))
  ask(edit evening, 0, 1)
  announced = evening.upcoming
  ask(edit evening, 0, 3)
  expect evening.setback == :refused(:costs_table) and evening.upcoming == announced
  expect evening.request() == Request { first: 0, second: 1 }
}

test "a request gives way to sharing the wait" {
  var evening = started(club("Ana Ben* Bo* Bea* Bill*"))
  ask(edit evening, 0, groups_of(evening)[0][1])
  expect evening.setback is some(:refused(:due_a_seat(id))) and evening.room.with_host().has(id)
}

test "a request that an arrival spoils is only dropped if it still can't be met as tables are planned" {
  var evening = started(club("Ana Lee Liz"))
  ask(edit evening, 0, 1)
  welcome(edit evening, "Ben: English > > Spanish")
  expect evening.request() is not none and evening.setback is none
  is_mended = each(false, true)
  if is_mended { welcome(edit evening, "Al: Spanish > English") }
  evening.advance(11m)
  expect evening.setback == if is_mended { none } else { some(:dropped(:costs_table)) }
  evening.advance(1m)
  expect groups_of(evening).has([0, 1]) == is_mended
}

test "a new mark in the last minute drops a request that it leaves without a speaker" {
  var evening = started(club("Lee Liz"))
  evening.advance(11m + 30s)
  ask(edit evening, 0, 1)
  evening.amend(0, person_from("Lee: English > > Spanish"))
  expect evening.request() is none and evening.setback == :dropped(:no_speaker)
}

test "whatever happens, the two who were asked for share a table, or the host is told why not" (
  crowd: [Skills; 7],
  steps: List<(Step, u8, u8)>,
) {
  var evening = Evening(room_of(crowd), Tally {}, 12m), promised: List<PersonId> = []
  for (step, a, b) in steps {
    // A longer wait could pass the starts of two rounds.
    for action in [Step.ask(a, b), if step is :wait(n) { :wait(n / 2) } else { step }, :skip] {
      round = evening.round
      evening.dismiss_setback()
      take_step(edit evening, action)
      if action is :ask(x, y) and evening.setback is none {
        promised = if x % 7 == y % 7 { [] } else { [x % 7, y % 7] }
      }

      if evening.setback is some(:dropped(_)) { promised.clear() }
      if evening.round != round {
        expect groups_of(evening).any(group => promised.all(id => group.has(id)))
        promised.clear()
      }

      expect promised
        == if evening.request() is some(asked) {
          [asked.first, asked.second]
        } else {
          List<PersonId>()
        }
    }
  }
}

test "whatever happens, a round goes on as it would have without any request" (
  crowd: [Skills; 7],
  steps: List<(Step, u8, u8)>,
) {
  var evening = started(room_of(crowd)), unasked = copy evening
  for (step, a, b) in steps {
    // This makes more waits fall within a round.
    action = if step is :wait(n) { Step.wait(n / 8) } else { step }
    round = evening.round
    take_step(edit evening, :ask(a, b))
    take_step(edit evening, action)
    if action is not :ask(_, _) { take_step(edit unasked, action) }
    expect evening.round == unasked.round and evening.elapsed == unasked.elapsed
    if evening.round != round {
      evening.cancel_request()
      unasked = copy evening
    }

    expect evening.room == unasked.room and evening.tally == unasked.tally
    expect evening.phase == unasked.phase
  }
}

test "a request in the last minute moves only those it must, and canceling it moves them back" {
  var evening = started(exchange_room(12))
  evening.advance(11m + 30s)
  welcome(edit evening, "Ana: Spanish > English")
  welcome(edit evening, "Ben: English > Spanish")
  announced = try evening.upcoming
  for id in each([1], [3], [5, 7, 9]) {
    ask(edit evening, 0, id)
    tables = try evening.upcoming
    expect tables.any(table => table.members == [0, id])
    for table in announced {
      expect table.members.has(0) or table.members.has(id) or tables.has(table)
    }
  }

  evening.cancel_request()
  expect Set.of(try evening.upcoming) == Set.of(announced)
}

test "replacing a request leaves standing the tables that were announced since" {
  var evening = two_pairs()
  evening.advance(11m + 30s)
  ask(edit evening, 0, 1)
  for line in ["Noi: Thai", "Tim: > > Thai", "Nok: Thai", "Tom: > > Thai"] {
    welcome(edit evening, line)
  }

  newcomers = (try evening.upcoming).filter(table => table.members.all(id => id >= 4))
  ask(edit evening, 0, 2)
  tables = try evening.upcoming
  expect evening.setback is none and newcomers.size == 2
  for table in newcomers { expect tables.has(table) }
}

test "canceling an early request in the last minute gives the tables that there would have been" {
  var evening = two_pairs(), unasked = two_pairs()
  ask(edit evening, 0, 1)
  evening.advance(11m + 30s)
  unasked.advance(11m + 30s)
  evening.cancel_request()
  expect evening.upcoming == unasked.upcoming
}

// A room of up to ten is in the last minute of round 1 or 2. The host may have asked for two people
// before the arrows appeared, and people may have left or come back since. This also returns those
// who started the round with the host.
fn near_the_end(edit rng: random.Rng) -> (Evening, List<PersonId>) {
  size = 5 + rng.below(6)
  var evening = started(match rng.below(3) {
    0 => sparse_room(edit rng, size)
    1 => trios_room(edit rng, size)
    else => beginners_room(edit rng, min(size, 8))
  })

  evening.advance(12m * rng.below(2))
  waited = evening.room.with_host().keys()
  if rng.below(4) == 0 { ask(edit evening, 0, 1) }
  evening.advance(11m + 30s)
  for _ in 0..rng.below(3) { take_step(edit evening, :come_or_go(u8(rng.below(10)))) }
  (evening, waited)
}

test "in a room of up to ten, announced tables without the two stand if the request allows it" {
  var rng = random.new(each(1..=8))
  for _ in 0..100 {
    (before, waited) = near_the_end(edit rng)
    if before.phase is :gathering { continue }
    var ids = before.room.present.keys()
    seatings = every_seating(before.room, ids)
    for _ in 0..6 {
      rng.shuffle(edit ids)
      var evening = copy before
      ask(edit evening, ids[0], ids[1])
      others = (try before.upcoming).filter(table => not table.members.any(id => ids[..2].has(id)))
      usual = try next_groups_of(before)
      could_stand = seatings.any(groups => {
        others.all(table => groups.has(table.members))
          and is_allowed(before.room, groups, ids[..2], usual, waited)
      })

      if could_stand {
        expect evening.setback is none
          and evening.upcoming is some(tables)
          and others.all(table => tables.has(table))
      }
    }
  }
}

test "those whom a request leaves together keep their table, unless it's for one that stands" {
  var rng = random.new(each(1..=4))
  for _ in 0..200 {
    var evening = near_the_end(edit rng).0
    if evening.room.tables.is_empty() { continue }
    announced = try evening.upcoming
    asked = evening.room.tables[rng.below(evening.room.tables.size)].members
    ask(edit evening, asked[0], asked[1])
    tables = try evening.upcoming
    if evening.setback is not none {
      expect tables == announced
      continue
    }

    standing = tables.filter(table => announced.any(earlier => {
      earlier.number == table.number
        and earlier.members.all(id => table.members.has(id))
        and earlier.members.has(asked[0]) == earlier.members.has(asked[1])
    }))

    for now in evening.room.tables {
      for next in tables.filter(table => table.members.count(id => now.members.has(id)) >= 2) {
        expect next.number == now.number
          or standing.any(table => table == next or table.number == now.number)
      }
    }
  }
}
