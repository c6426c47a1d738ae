part of grouping

spec fn are_links(room: Room, waiting: [PersonId], links: [Link]) -> Bool {
  every link in links {
    link.0 != link.1
      and waiting.has(link.0)
      and waiting.has(link.1)
      and room.can_talk([link.0, link.1])
  }
}

// The pairs are links, and nobody is in two of them.
spec fn is_matching(pairs: [Link], links: [Link]) -> Bool {
  (every pair in pairs { links.has(pair) }) and every i, one in pairs {
    every j, other in pairs { i == j or not overlap(one, other) }
  }
}

spec fn avoids(links: [Link], groups: [Group]) -> Bool {
  every link in links {
    seat_count(groups, link.0) == 0 and seat_count(groups, link.1) == 0
  }
}

proof fn add_group(room: Room, waiting: [PersonId], groups: [Group], group: Group) {
  require is_split(room, waiting, groups), is_workable(room, group), are_different(group)
  require every id in group { waiting.has(id) and seat_count(groups, id) == 0 }
  claim is_split(room, waiting, groups + [group])
  claim every id: PersonId {
    group.has(id) or seat_count(groups + [group], id) == seat_count(groups, id)
  }
}
