part of room

// Someone new makes no difference to sharing the wait until they're checked in.
pub proof fn newcomer_has_no_say(before: Room, after: Room, tables: [Table], waited: [PersonId]) {
  require before.can_seat(tables),
    before.shares_wait(tables, waited),
    after.present == before.present
  require after.people.size >= before.people.size
  require every id in 0..before.people.size { after.people[id] == before.people[id] }
  claim after.shares_wait(tables, waited)

  prove every id in before.present {
    every table in tables {
      not after.could_swap_in(id, table.members, waited)
        or before.could_swap_in(id, table.members, waited)
    }
  } by {
    same_swaps(before, after, id, table.members, waited)
  }
}

// Opening the planned tables, in whatever languages, shares the wait as the plan did.
pub proof fn opening_keeps_wait(before: Room, after: Room, planned: [Table], waited: [PersonId]) {
  require before.can_seat(planned), before.shares_wait(planned, waited)
  require after.present == before.present, after.people == before.people
  require after.tables.size == planned.size
  require every at, table in planned { after.tables[at].members == table.members }
  claim after.shares_wait(after.tables, waited)

  newcomer_has_no_say(before, after, planned, waited)
}

proof fn same_swaps(
  before: Room,
  after: Room,
  id: PersonId,
  members: [PersonId],
  waited: [PersonId],
) {
  require before.knows(members), id < before.people.size, after.people.size >= before.people.size
  require every known in 0..before.people.size { after.people[known] == before.people[known] }
  claim after.could_swap_in(id, members, waited) == before.could_swap_in(id, members, waited)

  prove every other in members {
    after.can_replace(members, other, id) == before.can_replace(members, other, id)
  } by {
    same_languages(before, after, members.filter(member => member != other) + [id])
  }
}

proof fn same_languages(before: Room, after: Room, ids: [PersonId]) {
  require before.knows(ids), after.people.size >= before.people.size
  require every known in 0..before.people.size { after.people[known] == before.people[known] }
  claim after.can_talk(ids) == before.can_talk(ids)
}
