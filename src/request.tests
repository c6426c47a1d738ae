import random
import ./fixtures { beginners_room, club, exchange_room, room_with, sparse_room }
import ./seating_model { every_seating, is_allowed }
import ./tally { Account, Tally }

fn regrouped(
  room: Room,
  first: PersonId,
  second: PersonId,
  waited: [PersonId] = [],
  tally: Tally = Tally {},
) -> List<Group> {
  planner = Planner { room, tally, half: 6m, waited }
  Request { first, second }.regroup(planner, planner.groups(room.present.keys())).sorted()
}

test "two who would be apart are put together, and the others pair up" {
  expect regrouped(club("Ana Al Lee Liz"), 3, 2) == [[0, 1], [2, 3]]
}

test "the others still get fresh partners" {
  var tally = Tally { rounds: 1 }
  for a in [0, 2, 4] { tally.record_meeting(a, a + 1, 1) }
  expect regrouped(exchange_room(6), 0, 1, tally: tally) == [[0, 1], [2, 5], [3, 4]]
}

test "a third joins them if that's the only seat" {
  expect regrouped(club("Ana Lee Liz"), each(0, 1), 2) == [[0, 1, 2]]
  expect regrouped(club("Ana Ben* Bo* Bea*"), 0, 3) is [[0, _, 3]]
}

test "the third is whoever needs the seat most" {
  neediest = each(1, 2)
  var tally = Tally {}
  for id in [1, 2] {
    tally.accounts[id] = Account { helped: if id == neediest { 1h } else { 20m } }
  }

  expect regrouped(club("Ana Ben* Bo* Bea*"), 0, 3, tally: tally) == [[0, neediest, 3]]
}

test "two beginners are given a speaker, if there's one to spare" {
  groups = regrouped(club("Ben* Bo* Bea* Ana Al"), 0, 2)
  expect groups == [[0, 2, 3], [1, 4]] or groups == [[0, 2, 4], [1, 3]]
  expect regrouped(club("Ben* Bo* Ana Al"), 0, 1) fails :costs_table
  expect regrouped(club("Ben* Bo* Lee Liz"), 0, each(1, 2)) fails :no_speaker
}

test "two with no language to practice together are refused" {
  room = room_with(["Ana: Spanish > English", "Ken: Japanese", "Sol: Spanish", "Lee: English"])
  expect regrouped(room, 0, each(1, 2)) fails :no_language
}

test "a request gives way to a table or a seat" {
  expect regrouped(club("Ana Ben* Bo* Lee Liz"), 0, 3) fails :costs_table
  expect regrouped(
    room_with(["A: Thai, Urdu", "B: > Urdu", "C: > > Thai", "D: > > Thai"]),
    0,
    1,
  ) fails :costs_seat
}

test "whoever waited is their third, and the request gives way if that's not enough" {
  expect regrouped(club("Ana Ben* Bo* Bea*"), 0, each(1, 2), waited: [3]) is [[0, _, 3]]
  expect regrouped(club("Ana Ben* Bo* Bea* Bill*"), 0, 1, waited: [3, 4]) fails :due_a_seat(3 | 4)
}

test "someone who waited is seated elsewhere, if they could otherwise claim a seat of the two" {
  room = room_with(["A: L4 > L3", "B: L0 > L3", "C: L1 > L4", "D: L4 > L2", "E: L0 > L2"])
  expect regrouped(room, 0, 1, waited: [2, 4]) == [[0, 1], [2, 3]]
}

test "in a room of ten, a request isn't refused where seating everyone takes two trios" {
  room = room_with([
    "P0: > Polish, Spanish, Thai > Spanish",
    "P1: Thai > > Polish",
    "P2: Polish > French, Thai > French",
    "P3: Polish > > Thai",
    "P4: Spanish",
    "P5: Spanish > English",
    "P6: Polish",
    "P7: Polish",
    "P8: Thai > Polish",
    "P9: English > Polish, Thai > Polish",
  ])
  groups = regrouped(room, 5, 9)
  expect groups.has([5, 9]) and groups.size == 4 and groups.flatten().size == 10
}

test "a request is met within the rules, and only refused if no seating would do" {
  var rng = random.new(each(1..=4))
  for _ in 0..200 {
    size = 3 + rng.below(6)
    room = if rng.below(2) == 0 {
      beginners_room(edit rng, size)
    } else {
      sparse_room(edit rng, size)
    }

    var ids = room.present.keys()
    tally = Tally {}
    seated = Planner { room, tally, half: 6m }.groups(ids).flatten()
    waited = ids.filter(id => not seated.has(id) or rng.below(10) == 0)
    usual = Planner { room, tally, half: 6m, waited }.groups(ids)
    rng.shuffle(edit ids)
    asked = Request { first: ids[0], second: ids[1] }
    groups = regrouped(room, asked.first, asked.second, waited) catch _ {
      expect not every_seating(room, ids).any(one => is_allowed(room, one, ids[..2], usual, waited))
      continue
    }

    expect is_allowed(room, groups, ids[..2], usual, waited)
    expect Set.of(groups.flatten()).size == groups.flatten().size
    expect groups.all(group => seating_model.can_talk(room, group))
    for id in ids.filter(one => not groups.flatten().has(one)) {
      expect groups.all(group => group.size == 3 or not seating_model.can_talk(room, group + [id]))
    }
  }
}
