// A slow and plain account of who could sit together, for the tests to compare with.
import ./room { PersonId, Room }

pub fn can_talk(room: Room, group: [PersonId]) -> Bool {
  group.any(learner => room.people[learner].practices.any(language => {
    may_use(room, group, language)
  }))
}

// This is for a language that one of them practices.
pub fn may_use(room: Room, group: [PersonId], language: Text) -> Bool {
  people = group.map(id => room.people[id])
  beginners = people.count(person => person.beginner_in.has(language))
  speakers = people.count(person => person.speaks.has(language))
  people.all(person => person.languages().has(language)) and (beginners == 0 or speakers > 0)
}

// Tries every seating that has at most one trio, or none.
pub fn most_seated(room: Room, ids: [PersonId], allows_trio: Bool) -> Int {
  a = ids.first() else return 0
  rest = ids[1..]
  var best = most_seated(room, rest, allows_trio)
  for b in rest.filter(id => can_talk(room, [a, id])) {
    others = rest.filter(id => id != b)
    best = max(best, 2 + most_seated(room, others, allows_trio))
    for c in others.filter(id => allows_trio and b < id and can_talk(room, [a, b, id])) {
      best = max(best, 3 + most_seated(room, others.filter(id => id != c), false))
    }

    if best == ids.size { break }
  }

  best
}

// Tries every seating, for the most tables and then the most people at them.
pub fn fullest(room: Room, ids: [PersonId]) -> (Int, Int) {
  a = ids.first() else return (0, 0)
  var best = fullest(room, ids[1..])
  for group in groups_around(a, ids).filter(one => can_talk(room, one)) {
    best = max(best, fullest_with(room, ids, group))
  }

  best
}

pub fn fullest_with(room: Room, ids: [PersonId], group: [PersonId]) -> (Int, Int) {
  (tables, seated) = fullest(room, ids.filter(id => not group.has(id)))
  (tables + 1, seated + group.size)
}

// Every pair and trio that has `a` in it.
pub fn groups_around(a: PersonId, ids: [PersonId]) -> List<List<PersonId>> {
  others = ids.filter(id => id != a)
  var groups = List<List<PersonId>>()
  for at, b in others {
    groups.push([a, b])
    for c in others[at + 1..] { groups.push([a, b, c]) }
  }

  groups
}

// Whether someone could take the seat of one of `others` at a table, and leave it a language.
pub fn can_swap_in(room: Room, tables: [List<PersonId>], id: PersonId, others: [PersonId]) -> Bool {
  tables.any(table => table.any(other => {
    others.has(other) and can_talk(room, table.filter(member => member != other) + [id])
  }))
}

// Every way to seat these people at pairs and trios, with any of them left with the host.
pub fn every_seating(room: Room, ids: [PersonId]) -> List<List<List<PersonId>>> {
  a = ids.first() else return [[]]
  var seatings = every_seating(room, ids[1..])
  for group in groups_around(a, ids).filter(one => can_talk(room, one)) {
    for rest in every_seating(room, ids.filter(id => not group.has(id))) {
      seatings.push(rest + [group])
    }
  }

  seatings
}

// These are rules 4 and 11, with a request for the two who are `asked` for.
pub fn is_allowed(
  room: Room,
  groups: [List<PersonId>],
  asked: [PersonId],
  usual: [List<PersonId>],
  waited: [PersonId],
) -> Bool {
  seated = groups.flatten()
  others = room.present.keys().filter(id => not waited.has(id))
  groups.any(group => asked.all(id => group.has(id)))
    and groups.size >= usual.size
    and seated.size >= usual.flatten().size
    and waited.all(id => seated.has(id) or not can_swap_in(room, groups, id, others))
}
