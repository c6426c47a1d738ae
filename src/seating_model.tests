// A slow and plain account of who could sit together, for the tests to compare with.
import ./room { PersonId, Room }

pub fn can_talk(room: Room, group: [PersonId]) -> Bool {
  group.any(learner => room.people[learner].practices.any(language => {
    group.all(id => room.people[id].languages().has(language))
  }))
}

// Tries every seating that has at most one trio, or none.
pub fn most_seated(room: Room, ids: [PersonId], allows_trio: Bool) -> Int {
  a = ids.first() else return 0
  rest = ids[1..]
  var best = most_seated(room, rest, allows_trio)
  for b in rest.filter(id => can_talk(room, [a, id])) {
    others = rest.filter(id => id != b)
    best = max(best, 2 + most_seated(room, others, allows_trio))
    for c in others.filter(id => allows_trio and b < id and can_talk(room, [a, b, id])) {
      best = max(best, 3 + most_seated(room, others.filter(id => id != c), false))
    }

    if best == ids.size { break }
  }

  best
}
