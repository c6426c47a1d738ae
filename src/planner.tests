import random
import ./fixtures {
  Crowd, Skills, beginners_room, exchange_room, room_of, room_with, sparse_room, twins_room,
}
import ./room { Turns }
import ./seating_model { can_swap_in }
import ./tally { Account }

fn plan(room: Room, tally: Tally, announced: [Table]? = none) -> List<Group> {
  Planner { room, tally, half: 6m, announced }.groups(room.present.keys())
}

// The groups of several rounds, one after another.
fn plan_rounds(room: Room, rounds: Size) -> List<Group> {
  var tally = Tally {}, all = List<Group>()
  for round in 1..=rounds {
    tally.rounds = round - 1
    for group in plan(room, tally) {
      for at, a in group {
        for b in group[at + 1..] { tally.record_meeting(a, b, round) }
      }

      all.push(group)
    }
  }

  all
}

test "everyone gets a new partner to trade with in each round" {
  (people, rounds) = each((4, 2), (6, 3), (8, 4), (10, 5), (12, 6), (20, 8))
  groups = plan_rounds(exchange_room(people), rounds)
  expect Set.of(groups).size == people / 2 * rounds
  expect groups.all(group => group is [a, b] and a % 2 != b % 2)
}

test "a scarce helper goes to whoever is owed, or has practiced less" {
  room = room_with(["Ken: Japanese", "A: > Japanese", "B: > Japanese", "C: > Japanese"])
  usual = Account { practiced: 1h, helped: 1h, practiced_tonight: 12m }
  var tally = Tally {}
  for id in 1..4 { tally.accounts[id] = usual }

  neediest = each(1..4)
  tally.accounts[neediest] = each(
    Account { ..usual, helped: 66m },
    Account { ..usual, practiced_tonight: 6m },
    Account { ..usual, practiced: 12m, helped: 12m },
  )
  expect plan(room, tally).has([0, neediest])
}

test "of two who are alike, the one who is owed isn't left out while the other practices" (
  others: Crowd,
  skills: Skills,
) {
  twins = each([0, 1], [1, 0])
  room = room_of([skills, skills] + others)
  var tally = Tally {}
  tally.accounts[twins[0]] = Account { helped: 10m }
  groups = plan(room, tally)
  expect groups.flatten().has(twins[0]) or not would_practice(room, tally, groups, twins[1])
}

fn would_practice(room: Room, tally: Tally, groups: [Group], id: PersonId) -> Bool {
  group = groups.first_where(one => one.has(id)) else return false
  turns = fairness.choose_turns(guest_list.of(room, tally, group), 6m) else panic("no language")
  [turns.first, turns.second].any(language => room.people[id].practices.has(language))
}

test "of two who need the same helper, the one who is owed isn't sent to the host" {
  room = room_with(["Ken: Japanese, Korean", "A: > Japanese", "B: > Korean"])
  owed = each(1, 2)
  var tally = Tally {}
  tally.accounts[owed] = Account { helped: 1m }
  expect plan(room, tally) == [[0, owed]]
}

test "the tally of those who can only help tonight makes no difference to the seating" (seed: Int) {
  var rng = random.new(seed), tally = Tally {}
  room = sparse_room(edit rng, each(3, 6, 9))
  for id, person in room.people {
    others = room.people.filter(other => other != person)
    if person.practices.any(language => others.any(other => other.lists(language))) { continue }
    tally.accounts[id] = Account { practiced: 1m * rng.below(600), helped: 1m * rng.below(600) }
  }

  expect plan(room, tally) == plan(room, Tally {})
}

test "no two pairs could trade partners and have fewer repeats" (has_met: [[Bool; 4]; 4]) {
  var tally = Tally { rounds: 1 }
  for a in 0..4 {
    for b in 0..4 {
      if has_met[a][b] { tally.record_meeting(2 * a, 2 * b + 1, 1) }
    }
  }

  pairs = plan(exchange_room(8), tally).map(group => group.sorted_by(id => id % 2))
  exchanges = pairs.filter(pair => pair[0] % 2 != pair[1] % 2)
  for one in exchanges {
    for other in exchanges {
      expect repeats(tally, [one, other])
        <= repeats(tally, [[one[0], other[1]], [other[0], one[1]]])
    }
  }
}

fn repeats(tally: Tally, pairs: [Group]) -> Int {
  pairs.count(pair => tally.last_meeting(pair[0], pair[1]) is not none)
}

test "two people who need the same helper take turns with the host" {
  room = room_with(["Ken: Japanese, Korean", "A: > Japanese", "B: > Korean"])
  groups = plan_rounds(room, 6)
  for round in 1..6 { expect groups[round] != groups[round - 1] }
}

test "pairs that were announced are kept, even when a fresher partner turns up" {
  var tally = Tally { rounds: 2 }
  tally.record_meeting(0, 3, 1)
  turns = Turns { first: "Spanish", second: "English" }
  announced = [
    Table { number: 1, members: [0, 3], turns },
    Table { number: 2, members: [1, 2], turns },
  ]
  expect plan(exchange_room(6), tally, announced) == [[0, 3], [1, 2], [4, 5]]
}

test "announced trios are kept where their thirds could sit at other tables" {
  room = room_with([
    "P0: Thai, Urdu", "P1: Thai, Urdu", "P2: Thai, Zulu", "P3: > > Zulu, Thai",
    "P4: > > Zulu, Urdu", "P5: > > Thai, Zulu", "P6: > > Zulu", "P7: > Zulu, Urdu", "P8: > > Urdu",
    "P9: > > Urdu",
  ])
  trios: List<Group> = [[1, 7, 9], [2, 3, 6], [0, 4, 8]]
  announced = List.filled_by(3, at => {
    language: Text = if at == 1 { "Zulu" } else { "Urdu" }
    Table { number: at + 1, members: trios[at], turns: Turns { first: language, second: language } }
  })

  var rng = random.new(1), tally = Tally {}
  for _ in 0..200 {
    for id in 0..10 { tally.accounts[id] = Account { helped: 1m * rng.below(90) } }
    expect plan(room, tally, announced) == trios.sorted()
  }
}

test "trading loses no table or seat, and leaves out nobody whom a pair could take" (
  crowd: Crowd,
  minutes: [(u8, u8); 9],
) {
  room = room_of(crowd)
  var tally = Tally {}
  for id, (practiced, helped) in minutes {
    tally.accounts[id] = Account { practiced: 1m * practiced, helped: 1m * helped }
  }

  before = grouping.split(room, room.present.keys()).filter(group => group.size > 1)
  groups = plan(room, tally)
  seated = groups.flatten()
  expect groups.size == before.size and seated.size >= before.flatten().size
  expect Set.of(seated).size == seated.size
  for group in groups {
    expect group.size <= 3 and has_language(room, group)
    for id in room.present {
      if group.size == 2 and not seated.has(id) { expect not has_language(room, group + [id]) }
    }
  }
}

test "sharing the wait costs no table or seat, and changes nothing unless there's a swap" {
  var rng = random.new(each(1..=4))
  for _ in 0..500 {
    room = beginners_room(edit rng, 3 + rng.below(12))
    ids = room.present.keys()
    tally = Tally {}
    unshared = plan(room, tally)
    waited = ids.filter(id => rng.below(if unshared.flatten().has(id) { 4 } else { 1 }) == 0)
    others = ids.filter(id => not waited.has(id))
    groups = Planner { room, tally, half: 6m, waited }.groups(ids)
    expect groups.size == unshared.size and groups.flatten().size >= unshared.flatten().size
    expect (groups != unshared) == waited.any(id => {
      not unshared.flatten().has(id) and can_swap_in(room, unshared, id, others)
    })

    for id in ids.filter(one => not groups.flatten().has(one)) {
      expect not waited.has(id) or not can_swap_in(room, groups, id, others)
      expect groups.all(group => group.size == 3 or not has_language(room, group + [id]))
    }
  }
}

test "leveling costs no table, seat, first turn or share of the wait" {
  var rng = random.new(each(1..=4)), changes = 0
  for _ in 0..200 {
    room = twins_room(edit rng, 3 + rng.below(10))
    ids = room.present.keys()
    var tally = Tally { rounds: 1 }
    for id in ids {
      tally.accounts[id] = Account {
        practiced: 10h + 1m * rng.below(300),
        practiced_tonight: 6m * rng.below(2),
      }

      tally.record_meeting(id, rng.below(ids.size), 1)
    }

    waited = ids.filter(_ => rng.below(3) == 0)
    planner = Planner { room, tally, half: 6m, waited }
    before = planner.share_wait(planner.search_from(ids, []))
    after = planner.level(before)
    if after != before { changes += 1 }
    expect after.map(group => group.size) == before.map(group => group.size)
    expect waited.count(id => after.has([id])) <= waited.count(id => before.has([id]))

    unserved = ids.filter(id => tally.account(id).practiced_tonight == 0s)
    (was, now) = (before.filter(group => group.size > 1), after.filter(group => group.size > 1))
    expect unserved.count(id => would_practice(room, tally, now, id))
      >= unserved.count(id => would_practice(room, tally, was, id))
  }

  expect changes > 0
}

fn has_language(room: Room, group: Group) -> Bool {
  fairness.choose_turns(guest_list.of(room, Tally {}, group), 6m) is not none
}
