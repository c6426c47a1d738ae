// Tries every seating, in a room that's small enough for that.
import ./grouping { Group, are_different, can_talk, is_whole_split, is_workable }
import ./room { PersonId, Room }

// Ten people have at most 61,136 seatings, and each one more has about five times as many.
pub const max_size = 10

// Every way to split these people into at least `tables` tables, with at most `alone` of them in
// groups of one.
pub fn splits(room: Room, waiting: [PersonId], tables: Size, alone: Size) -> List<List<Group>> {
  proved require room.knows(waiting) and waiting.size <= max_size
  claim every split in result { is_whole_split(room, waiting, split) }

  splits_into(room, possible_groups(room, waiting), waiting, tables, alone)
}

// Each person alone, and each pair and trio that has a language.
fn possible_groups(room: Room, waiting: [PersonId]) -> List<Group> {
  proved require room.knows(waiting)
  claim are_possible(room, result)

  var groups = List<Group>()
  for a in waiting {
    groups.push([a])
    for b in waiting.filter(id => a < id) {
      if can_talk(room, [a, b]) { groups.push([a, b]) }
      for c in waiting.filter(id => b < id) {
        if can_talk(room, [a, b, c]) { groups.push([a, b, c]) }
      }
    }
  }

  groups
}

fn splits_into(
  room: Room,
  groups: [Group],
  waiting: [PersonId],
  tables: Size,
  alone: Size,
) -> List<List<Group>> {
  proved require are_possible(room, groups)
  claim every split in result { is_whole_split(room, waiting, split) }

  if tables > waiting.size / 2 { return [] }
  first = waiting.first() else return [[]]
  var found = List<List<Group>>()
  for group in groups {
    invariant every split in found { is_whole_split(room, waiting, split) }

    if not group.has(first) or not group.all(id => waiting.has(id)) { continue }
    if group.size == 1 and alone == 0 { continue }
    others = waiting.filter(id => not group.has(id))
    rests = if group.size == 1 {
      splits_into(room, groups, others, tables, alone - 1)
    } else {
      splits_into(room, groups, others, max(tables - 1, 0), alone)
    }

    for rest in rests {
      proof grouping.add_group(room, waiting, rest, group)
      found.push(rest + [copy group])
    }
  }

  found
}

spec fn are_possible(room: Room, groups: [Group]) -> Bool {
  every group in groups { is_workable(room, group) and are_different(group) }
}
