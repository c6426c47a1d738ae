import random
import ./fixtures { Crowd, Skills, beginners_room, club, room_of, room_with, sparse_room }
import ./seating_model { fullest, most_seated }

fn groups_of(lines: [Text]) -> List<Group> {
  room = room_with(lines)
  split(room, room.present.keys()).map(group => group.sorted()).sorted()
}

test "the obvious pair is passed over if it would strand two others" {
  expect groups_of([
    "Ana: Spanish > English",
    "Ben: English > Spanish, Korean",
    "Eun: Korean",
    "Vi: English",
  ]) == [[0, 3], [1, 2]]
}

test "an odd number makes a trio, and someone unmatched is left alone" {
  expect groups_of(["Ana: Spanish > English", "Ben: English", "Ken: Japanese", "Vi: English"])
    == [[0, 1, 3], [2]]
  expect groups_of([]).is_empty()
}

test "two odd circles that share no language get a trio each" {
  expect groups_of(["A: > Thai", "B: Thai", "C: Thai", "D: > Zulu", "E: Zulu", "F: > Zulu"])
    == [[0, 1, 2], [3, 4, 5]]
}

test "beginners who couldn't make a pair share a speaker, at several tables if need be" {
  room = club("Ben* Bo* Bea* Ana Bill* Al")
  groups = split(room, room.present.keys())
  expect groups.size == 2
  expect groups.all(group => group.size == 3 and group.has(3) != group.has(5))
}

test "an early trio doesn't keep someone whom a later one needs" {
  expect groups_of([
    "A: Zulu > > Thai, Urdu",
    "B: Thai > > Urdu",
    "C: Irish > > Urdu",
    "D: Thai > > Zulu, Irish",
    "E: Irish > > Thai",
    "F: Irish > > Thai, Urdu",
  ]).all(group => group.size == 3)
}

test "someone who speaks two languages takes the beginners who have nobody else" {
  expect groups_of([
    "Max: Spanish, French",
    "Ana: Spanish",
    "Ben: > > Spanish",
    "Bo: > > Spanish",
    "Fay: > > French",
    "Flo: > > French",
  ]) == [[0, 4, 5], [1, 2, 3]]
}

test "beginners fill every seat that they can, if each speaker has one language" {
  var rng = random.new(1)
  for _ in 0..300 {
    speakers = 2 + rng.below(2)
    room = room_with(List.filled_by(3 * speakers + rng.below(2), id => if id < speakers {
      "P{id}: L{rng.below(3)}"
    } else {
      "P{id}: > > L{rng.below(3)}, L{rng.below(3)}"
    }))

    ids = room.present.keys()
    tables = split(room, ids).filter(group => group.size > 1)
    expect (tables.size, tables.flatten().size) == fullest(room, ids)
  }
}

test "a pair or a trio can talk just when the slow model says so" (crowd: [Skills; 3]) {
  room = room_of(crowd)
  group: Group = each([0, 1], [0, 1, 2])
  expect can_talk(room, group) == seating_model.can_talk(room, group)
}

fn expect_best_split(room: Room) {
  ids = room.present.keys()
  groups = split(room, ids)
  tables = groups.filter(group => group.size > 1)
  expect groups.flatten().sorted() == ids
  expect tables.all(group => group.size <= 3 and seating_model.can_talk(room, group))
  expect tables.size == most_seated(room, ids, false) / 2
  expect tables.sum(group => group.size) >= most_seated(room, ids, true)
}

test "no seating has more tables, or seats more with one trio" (crowd: Crowd) {
  expect_best_split(room_of(crowd))
}

test "the same holds where few people match" {
  var rng = random.new(1)
  for _ in 0..500 {
    expect_best_split(sparse_room(edit rng, 5 + rng.below(6), languages: 7))
  }
}

test "the same holds where there are many beginners" {
  var rng = random.new(1)
  for _ in 0..500 {
    expect_best_split(beginners_room(edit rng, 3 + rng.below(8)))
  }
}

test "a wanted pair is made unless it would cost a table" (crowd: Crowd, picks: [(u8, u8); 4]) {
  room = room_of(crowd)
  ids = room.present.keys()
  wanted = picks.map(((a, b)) => (PersonId(a % 9), PersonId(b % 9)))
  tables = split(room, ids, wanted).filter(group => group.size > 1)
  expect tables.size == most_seated(room, ids, false) / 2

  (a, b) = wanted[0]
  others = ids.filter(id => id != a and id != b)
  if others.size + 2 == ids.size and seating_model.can_talk(room, [a, b]) {
    expect tables.has([a, b]) == (most_seated(room, others, false) / 2 + 1 == tables.size)
  }
}
