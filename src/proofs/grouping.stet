part of grouping

spec fn are_links(room: Room, waiting: [PersonId], links: [Link]) -> Bool {
  every link in links {
    link.0 != link.1
      and waiting.has(link.0)
      and waiting.has(link.1)
      and room.can_talk([link.0, link.1])
  }
}

// The pairs are links, and nobody is in two of them.
spec fn is_matching(pairs: [Link], links: [Link]) -> Bool {
  (every pair in pairs { links.has(pair) }) and every i, one in pairs {
    every j, other in pairs { i == j or not overlap(one, other) }
  }
}

spec fn avoids(links: [Link], groups: [Group]) -> Bool {
  every link in links {
    seat_count(groups, link.0) == 0 and seat_count(groups, link.1) == 0
  }
}

// Each link ends at a free person who isn't a hub. If it starts at a hub or a twin, it's in the
// hub's language.
spec fn are_hub_links(
  room: Room,
  waiting: [PersonId],
  groups: [Group],
  hubs: Hubs,
  links: [Link],
) -> Bool {
  every link in links { is_hub_link(room, waiting, groups, hubs, link) }
}

spec fn is_hub_link(
  room: Room,
  waiting: [PersonId],
  groups: [Group],
  hubs: Hubs,
  link: Link,
) -> Bool {
  (from, to) = link
  owner = PersonId(if from < room.people.size { from } else { from - room.people.size })
  owner != to
    and owner < room.people.size
    and to < room.people.size
    and waiting.has(owner)
    and waiting.has(to)
    and seat_count(groups, owner) == 0
    and seat_count(groups, to) == 0
    and not hubs.has(to)
    and if hubs.get(owner) is some(language) {
      room.can_use([owner, to], language)
    } else {
      from == owner and room.can_talk([owner, to])
    }
}

// The hub and its twin are only linked to people who were linked to it, and can use the language.
spec fn has_twin(
  room: Room,
  links: [Link],
  hubs: Hubs,
  hub: PersonId,
  language: Language,
  candidates: [Link],
) -> Bool {
  every link in candidates {
    (links.has(link) and not touches(link, hub))
      or ((link.0 == hub or link.0 == room.people.size + hub)
        and not hubs.has(link.1)
        and room.can_use([hub, link.1], language)
        and (links.has((hub, link.1)) or links.has((link.1, hub))))
  }
}

proof fn add_hub(
  room: Room,
  waiting: [PersonId],
  groups: [Group],
  hubs: Hubs,
  links: [Link],
  hub: PersonId,
  language: Language,
  candidates: [Link],
) {
  require are_hub_links(room, waiting, groups, hubs, links),
    not hubs.has(hub),
    hub < room.people.size
  require has_twin(room, links, hubs, hub, language, candidates)
  claim every link in candidates { link.0 < 2 * room.people.size }
  claim every more: Hubs {
    if more.get(hub) == language
        and every id: PersonId { id == hub or more.get(id) == hubs.get(id) } {
      are_hub_links(room, waiting, groups, more, candidates)
    }
  }
}

// Nobody has a seat yet who is in a pair from `done` on, or is the partner of such a pair's twin.
spec fn are_still_free(room: Room, pairs: [Link], done: Size, groups: [Group]) -> Bool {
  every at, pair in pairs {
    at < done
      or pair.0 >= room.people.size
      or (seat_count(groups, pair.0) == 0
        and seat_count(groups, pair.1) == 0
        and every other in pairs {
          other.0 != room.people.size + pair.0 or seat_count(groups, other.1) == 0
        })
  }
}

proof fn add_pair_or_trio(
  room: Room,
  waiting: [PersonId],
  settled: [Group],
  hubs: Hubs,
  links: [Link],
  pairs: [Link],
  done: Size,
  groups: [Group],
  group: Group,
) {
  require is_matching(pairs, links), are_hub_links(room, waiting, settled, hubs, links)
  require is_split(room, waiting, groups), are_still_free(room, pairs, done, groups)
  require done < pairs.size, pairs[done].0 < room.people.size
  require 2 <= group.size <= 3, pairs[done] == (group[0], group[1])
  require group.size == 2 or any other in pairs {
    other.0 == room.people.size + group[0] and other.1 == group[2]
  }

  claim is_split(room, waiting, groups + [group])
  claim are_still_free(room, pairs, done + 1, groups + [group])

  prove are_different(group)

  add_group(room, waiting, groups, group)
}

pub proof fn add_group(room: Room, waiting: [PersonId], groups: [Group], group: Group) {
  require is_split(room, waiting, groups), is_workable(room, group), are_different(group)
  require every id in group { waiting.has(id) and seat_count(groups, id) == 0 }
  claim is_split(room, waiting, groups + [group])
  claim every id: PersonId {
    group.has(id) or seat_count(groups + [group], id) == seat_count(groups, id)
  }
}
