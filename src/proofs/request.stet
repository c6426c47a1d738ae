part of request

proof fn add_table(
  room: Room,
  others: [PersonId],
  groups: [Group],
  table: Group,
  waited: [PersonId],
) {
  require can_have_tables(room, others, groups), is_pair_or_trio(table), room.can_talk(table)
  require every id in table { room.present.has(id) }
  require every id in others { room.present.has(id) and not table.has(id) }
  require every id in room.present { others.has(id) or table.has(id) }
  require is_wait_shared(room, others, groups, waited)
  require every id in others {
    not waited.has(id)
      or not room.could_swap_in(id, table, waited)
      or any group in groups { group.has(id) }
  }

  claim can_have_tables(room, room.present.keys(), groups + [table])
  claim is_wait_shared(room, room.present.keys(), groups + [table], waited)
}
