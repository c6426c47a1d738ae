part of planner

spec fn one_if(condition: Bool) -> Int {
  if condition { 1 } else { 0 }
}

// This is only to show that adding scores can't overflow.
const max_score = 2 * table_bonus

spec fn is_in_range(score: Int?) -> Bool {
  if score is some(points) { -max_score <= points <= max_score } else { true }
}

spec fn has_same_seats(before: [Group], after: [Group]) -> Bool {
  after.size == before.size
    and every id: PersonId { seat_count(after, id) == seat_count(before, id) }
}

spec fn is_seat(groups: [Group], seat: Seat) -> Bool {
  group = groups.get(seat.group) else return false
  if seat.occupant is some(id) { group.has(id) } else { group.size == 2 }
}

spec fn moved(group: [PersonId], leaver: PersonId?, mover: PersonId?) -> [PersonId] {
  claim every id: PersonId {
    result.has(id) == (mover == id or (leaver != id and group.has(id)))
  }

  claim every id: PersonId {
    result.count_of(id) == one_if(mover == id) + if leaver == id { 0 } else { group.count_of(id) }
  }

  claim result.size <= group.size + 1 - one_if(leaver is some(id) and group.has(id))

  staying = group.filter(id => leaver != id)
  prove every id: PersonId {
    staying.count_of(id) == if leaver == id { 0 } else { group.count_of(id) }
  }

  if mover is some(id) { staying + [id] } else { staying }
}

proof fn order_is_ignored(room: Room, one: [PersonId], other: [PersonId]) {
  require is_permutation(one, other)
  claim is_workable(room, one) == is_workable(room, other)
}

spec fn can_take(room: Room, groups: [Group], seat: Seat, mover: PersonId?) -> Bool {
  seat.group < groups.size and is_workable(room, moved(groups[seat.group], seat.occupant, mover))
}

// The seats are in different groups, and each can take the occupant of the one before it.
spec fn is_chain(room: Room, groups: [Group], chain: [Seat]) -> Bool {
  chain.size > 0
    and (every seat in chain { is_seat(groups, seat) })
    and (every i, one in chain {
      every j, other in chain { i == j or one.group != other.group }
    })
    and every i in 1..chain.size { can_take(room, groups, chain[i], chain[i - 1].occupant) }
}

spec fn is_trade(room: Room, groups: [Group], chain: [Seat]) -> Bool {
  is_chain(room, groups, chain) and can_take(room, groups, chain[0], chain[chain.size - 1].occupant)
}

spec fn are_trades(room: Room, groups: [Group], offers: [Offer]) -> Bool {
  every offer in offers { is_trade(room, groups, offer.swap) }
}

proof fn replacing_is_moving(room: Room, members: [PersonId], leaver: PersonId, id: PersonId) {
  claim room.can_replace(members, leaver, id) == room.can_talk(moved(members, leaver, id))
}

spec fn has_no_swap(room: Room, groups: [Group], waited: [PersonId]) -> Bool {
  every group in groups { cannot_swap(room, group, groups, waited) }
}

// If `alone` is someone who waited and is with the host again, no table of `groups` could take
// them.
spec fn cannot_swap(room: Room, alone: [PersonId], groups: [Group], waited: [PersonId]) -> Bool {
  alone.size != 1 or not waited.has(alone[0]) or every group in groups {
    group.size < 2 or not room.could_swap_in(alone[0], group, waited)
  }
}

pub proof fn split_has_tables(room: Room, waiting: [PersonId], groups: [Group]) {
  require is_split(room, waiting, groups), every group in groups { group.size > 1 }
  claim can_have_tables(room, waiting, groups)

  prove every group in groups {
    every id: PersonId { group.count_of(id) <= seat_count(groups, id) }
  }
}
