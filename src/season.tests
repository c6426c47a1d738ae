// These tests run months of evenings, with people who miss weeks, come late and leave early, to see
// what the planner's scores add up to.
import random
import ./evening { Evening }
import ./fixtures { person_from, room_with, sparse_room, twins_room }
import ./keys { Keys }
import ./room { PersonId, Room, Table }
import ./seating_model { fullest, fullest_with, groups_around }
import ./tally { Account, Tally }
import ./tally_file { Saved }

const regulars: List<(Int, Text)> = [
  (6, "English > Spanish"),
  (5, "Spanish > English"),
  (2, "English > French, Spanish"),
  (2, "French > English"),
  (2, "English > Japanese"),
  (2, "Japanese > English"),
  (1, "Spanish, English > French"),
]

// The times are minutes into the evening.
type Visit { id: PersonId, comes: Int, goes: Int }

fn new_club() -> Saved {
  var room = Room()
  for (count, languages) in regulars {
    for _ in 0..count {
      _ = room.register(person_from("P{room.people.size}: {languages}"))
    }
  }

  Saved.of(room, Tally {}, Keys())
}

fn draw_visits(edit rng: random.Rng) -> List<Visit> {
  everyone = List.filled_by(20, id => Visit {
    id,
    comes: max(0, rng.below(60) - 30),
    goes: 60 + rng.below(70),
  })

  everyone.filter(_ => rng.below(4) > 0)
}

fn hold_evening(saved: Saved, visits: [Visit]) -> Evening {
  (room, tally, _) = saved.restore()
  var evening = Evening(room, tally, 12m)
  for minute in 0..96 {
    for visit in visits {
      if visit.comes == minute { evening.check_in(visit.id) }
      if visit.goes == minute { evening.check_out(visit.id) }
    }

    if evening.phase is :gathering { evening.start_or_pause() }
    evening.advance(1m)
  }

  evening
}

// Whether someone else who lists a language of theirs was there with them for two rounds.
fn had_a_chance(room: Room, visit: Visit, visits: [Visit]) -> Bool {
  visits.any(other => {
    other.id != visit.id
      and min(visit.goes, other.goes) - max(visit.comes, other.comes) >= 24
      and room.people[visit.id].practices.any(language => room.people[other.id].lists(language))
  })
}

test "nobody who could have practiced goes home without" {
  var rng = random.new(each(1..=60)), saved = new_club()
  for _ in 0..20 {
    visits = draw_visits(edit rng)
    evening = hold_evening(saved, visits)
    saved = Saved.of(evening.room, evening.tally, Keys())
    for visit in visits.filter(one => had_a_chance(evening.room, one, visits)) {
      expect evening.tally.account(visit.id).practiced_tonight > 0s
    }
  }
}

test "where few people match, someone goes without only if their turn would cost a table or a seat" {
  var rng = random.new(each(1..=20))
  for _ in 0..100 {
    room = sparse_room(edit rng, 4 + rng.below(7))
    var evening = Evening(room, Tally {}, 12m)
    evening.start_or_pause()
    evening.advance(96m)

    ids = room.present.keys()
    for id in ids.filter(one => evening.tally.account(one).practiced == 0s) {
      language = room.people[id].practices[0]
      for group in groups_around(id, ids.filter(other => room.people[other].lists(language))) {
        expect fullest_with(room, ids, group) < fullest(room, ids)
      }
    }
  }
}

// How far everyone is from even after 20 weeks, added up.
fn unfairness(seed: Int, keeps_tally: Bool) -> Duration {
  var rng = random.new(seed), saved = new_club(), owed = List.filled(20, 0s)
  for _ in 0..20 {
    (_, before, _) = saved.restore()
    evening = hold_evening(saved, draw_visits(edit rng))
    for id in 0..20 {
      owed[id] += evening.tally.account(id).owed() - before.account(id).owed()
    }

    if keeps_tally { saved = Saved.of(evening.room, evening.tally, Keys()) }
  }

  1s * owed.sum(time => time.abs().seconds())
}

test "carrying the tally over removes at least half of a season's unfairness" {
  seed = each(1..=3)
  expect unfairness(seed, true) < unfairness(seed, false) / 2
}

// Everyone in the room stays until the last second of the last round. Returns next week's tally,
// and each round's tables.
fn hold_rounds(
  room: Room,
  tally: Tally,
  rounds: Size,
  length: Duration = 12m,
) -> (Tally, List<List<Table>>) {
  var evening = Evening(room, tally, length), seatings = List<List<Table>>()
  evening.start_or_pause()
  for round in 1..=rounds {
    seatings.push(evening.room.tables)
    evening.advance(if round == rounds { length - 1s } else { length })
  }

  (Saved.of(room, evening.tally, Keys()).restore().1, seatings)
}

fn gap(tally: Tally, a: PersonId, b: PersonId) -> Duration {
  (tally.account(a).owed() - tally.account(b).owed()).abs()
}

fn four_and_a_volunteer() -> Room {
  room_with([
    "Ana: Spanish > English",
    "Al: Spanish > English",
    "Ben: English > Spanish",
    "Bo: English > Spanish",
    "Vi: English",
  ])
}

test "two who are alike stay about level, though a volunteer puts both further ahead each week" {
  (rounds, length, most) = each((6, 12m, 72m), (4, 20m, 80m))
  var tally = Tally {}
  for _ in 0..30 {
    (next, seatings) = hold_rounds(four_and_a_volunteer(), tally, rounds, length)
    tally = next
    expect gap(tally, 0, 1) <= most
    for tables in seatings {
      expect tables.map(table => table.members.size).sorted() == [2, 3]
    }
  }
}

// The pairs of people who share a table in these tables.
fn partners(tables: [Table]) -> Set<(PersonId, PersonId)> {
  Set.of(tables.flat_map(table => {
    table.members.flat_map(a => table.members.filter(b => a < b).map(b => (a, b)))
  }))
}

// A round has four such pairs, and at least one of them was there in the round before.
test "they still meet everyone each week, and few partners come twice running" {
  var tally = Tally {}, repeats = 0
  for _ in 0..30 {
    (next, seatings) = hold_rounds(four_and_a_volunteer(), tally, 6)
    tally = next
    expect partners(seatings.flatten()).size == 10
    for at in 1..6 {
      repeats += partners(seatings[at]).intersection(partners(seatings[at - 1])).size
    }
  }

  expect repeats <= 30 * 6
}

test "a gap of six hours between them is repaired in 15 weeks" {
  var tally = Tally {}
  for id, (practiced, helped) in [(426, 294), (606, 114), (426, 426), (420, 432), (0, 720)] {
    tally.accounts[id] = Account { practiced: 1m * practiced, helped: 1m * helped }
  }

  for _ in 0..15 { tally = hold_rounds(four_and_a_volunteer(), tally, 6).0 }
  expect gap(tally, 0, 1) <= 72m
}

test "in any room, and however far from even, the gap between two who are alike doesn't keep growing" {
  var rng = random.new(each(1..=10))
  for _ in 0..20 {
    room = twins_room(edit rng, 3 + rng.below(5))
    rounds = 3 + rng.below(4)
    var tally = Tally {}
    shared = Account { practiced: 10h * rng.below(2), helped: 10h * rng.below(2) }
    for id in [0, 1] {
      tally.accounts[id] = Account { ..shared, helped: shared.helped + 2h * rng.below(2) }
    }

    // The most that one evening can add is when one practices throughout, and the other helps.
    most = gap(tally, 0, 1) + 2 * 12m * rounds
    for _ in 0..12 {
      tally = hold_rounds(room, tally, rounds).0
      expect gap(tally, 0, 1) <= most
    }
  }
}

// Whoever is with the host in round 1 is due a seat in round 2 with Cy, and then in every other
// round. Cy has no English, so those are the rounds that are all in Spanish.
test "nor does it grow where sharing the wait settles every round but the first" {
  room = room_with([
    "Ben: English > > Spanish",
    "Bo: English > > Spanish",
    "Cy: Polish > Spanish",
    "Bea: English > > Spanish",
    "Ana: Spanish > > English",
  ])
  var tally = Tally {}
  for _ in 0..30 {
    tally = hold_rounds(room, tally, 6).0
    for (a, b) in [(0, 1), (0, 3), (1, 3)] { expect gap(tally, a, b) <= 2 * 72m }
  }
}
