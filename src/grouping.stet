// Splits people into pairs and trios, going by their languages alone.
part proofs/grouping

import graph
import ./person { Language }
import ./room { PersonId, Room }

pub type Group = List<PersonId>

// Two people who could share a table.
pub type Link = (PersonId, PersonId)

// The person that each trio is built around, and a language that it could use.
type Hubs = Map<PersonId, Language>

// Nobody has two seats or comes from outside `waiting`, and every group could be seated.
pub spec fn is_split(room: Room, waiting: [PersonId], groups: [Group]) -> Bool {
  (every group in groups { is_workable(room, group) }) and every id: PersonId {
    seat_count(groups, id) <= if waiting.has(id) { 1 } else { 0 }
  }
}

// Nobody is left out, either.
pub spec fn is_whole_split(room: Room, waiting: [PersonId], groups: [Group]) -> Bool {
  is_split(room, waiting, groups) and every id in waiting { seat_count(groups, id) > 0 }
}

pub spec fn seat_count(groups: [Group], id: PersonId) -> Int {
  groups.sum(group => group.count_of(id))
}

// A group of one is with the host, so it needs no language.
pub spec fn is_workable(room: Room, group: [PersonId]) -> Bool {
  group.size <= 3 and room.knows(group) and (group.size < 2 or room.can_talk(group))
}

// How many people these groups have between them.
pub fn headcount(groups: [Group]) -> Int { groups.sum(group => group.size) }

// Those of `ids` who are in none of these groups.
pub fn left_out(ids: [PersonId], groups: [Group]) -> List<PersonId> {
  ids.filter(id => not groups.any(group => group.has(id)))
}

// Returns each of `waiting` in one group. There are as many tables as the languages allow, those
// who are left over make trios of them where they can, and the rest are in groups of one.
// Each of the `wanted` pairs is made in turn, if both are still free and it doesn't cost a table.
pub fn split(room: Room, waiting: [PersonId], wanted: [Link] = []) -> List<Group> {
  proved require room.knows(waiting) and are_different(waiting)
  claim is_whole_split(room, waiting, result)

  var links = links_among(room, waiting)
  var pairs = most_pairs(room, links), groups = List<Group>()
  for (a, b) in wanted {
    invariant is_split(room, waiting, groups) and is_matching(pairs, links)
    invariant are_links(room, waiting, links) and avoids(links, groups)

    if not links.has((a, b)) and not links.has((b, a)) { continue }
    other_links = links.filter(link => not overlap(link, (a, b)))
    other_pairs = most_pairs(room, other_links)
    if other_pairs.size + 1 < pairs.size { continue }

    proof add_group(room, waiting, groups, [a, b])
    links = other_links
    pairs = other_pairs
    groups.push([a, b])
  }

  // A trio is two pairs, of its hub and of a twin that the hub is given. If a twin makes one more
  // pair, someone has gained a seat at no cost in tables. Partners aren't settled until the end, so
  // any of them can still move to make room for the next trio.
  var hubs = Map<PersonId, Language>()
  for (hub, language) in possible_hubs(room, waiting) {
    invariant is_matching(pairs, links) and are_hub_links(room, waiting, groups, hubs, links)

    if hubs.has(hub) { continue }
    if not is_anyone_left_over(links, pairs) { break }
    other_links = links_with_twin(room, links, hubs, hub, language) else continue
    proof add_hub(room, waiting, groups, hubs, links, hub, language, other_links)
    other_pairs = most_pairs(room, other_links)
    if other_pairs.size <= pairs.size { continue }

    links = other_links
    pairs = other_pairs
    hubs[hub] = language
  }

  spec settled = groups
  for done, (a, b) in pairs {
    invariant is_split(room, waiting, groups) and are_still_free(room, pairs, done, groups)

    if a >= room.people.size { continue }
    group: Group = if partner_in(pairs, twin_of(room, a)) is some(c) { [a, b, c] } else { [a, b] }
    proof add_pair_or_trio(room, waiting, settled, hubs, links, pairs, done, groups, group)
    groups.push(group)
  }

  for done, id in waiting {
    invariant is_split(room, waiting, groups)
    invariant every earlier in waiting[..done] { seat_count(groups, earlier) > 0 }

    if not groups.any(group => group.has(id)) { groups.push([id]) }
  }

  groups
}

pub spec fn are_different(ids: [PersonId]) -> Bool {
  every i, a in ids {
    every j, b in ids { i == j or a != b }
  }
}

fn links_among(room: Room, waiting: [PersonId]) -> List<Link> {
  proved require room.knows(waiting) and are_different(waiting)
  claim are_links(room, waiting, result)

  var links = List<Link>()
  for at, a in waiting {
    for b in waiting[at + 1..] {
      if can_practice_with(room, a, b) or can_practice_with(room, b, a) { links.push((a, b)) }
    }
  }

  links
}

// Whether these people match, since there's a language that they may use.
pub fn can_talk(room: Room, group: [PersonId]) -> Bool {
  proved require room.knows(group)
  claim result == room.can_talk(group)

  group.any(learner => room.people[learner].practices.any(language => {
    group.all(id => room.people[id].lists(language))
      and (group.any(id => room.people[id].speaks.has(language))
        or not group.any(id => room.people[id].beginner_in.has(language)))
  }))
}

pub fn can_practice_with(room: Room, learner: PersonId, partner: PersonId) -> Bool {
  room.people[learner].practices.any(language => can_pair(room, learner, partner, language))
}

// One of the two speaks the language and the other practices it, or both practice it and neither is
// a beginner.
fn can_pair(room: Room, a: PersonId, b: PersonId, language: Language) -> Bool {
  claim result == room.can_use([a, b], language)

  (one, other) = (room.people[a], room.people[b])
  if not one.practices.has(language) {
    return other.practices.has(language) and one.speaks.has(language)
  }

  other.speaks.has(language)
    or (other.practices.has(language)
      and not one.beginner_in.has(language)
      and not other.beginner_in.has(language))
}

// In every trio, one person could make a pair in its language with each of the others. A learner
// will do as that hub, unless the trio has beginners. Then it may have to be their speaker. Those
// who speak several of the beginners' languages come last, so that they take the one that's left.
fn possible_hubs(room: Room, waiting: [PersonId]) -> List<(PersonId, Language)> {
  proved require room.knows(waiting)
  claim every hub in result { hub.0 < room.people.size }

  begun = Set.of(waiting.flat_map(id => room.people[id].beginner_in))
  waiting
    .sorted_by(id => room.people[id].speaks.count(language => begun.has(language)))
    .flat_map(id => {
      person = room.people[id]
      languages = person.practices + person.speaks.filter(language => begun.has(language))
      languages.map(language => (id, language))
    })
}

// The twins' ids come after everyone else's.
fn twin_of(room: Room, hub: PersonId) -> PersonId { room.people.size + hub }

// Links a new hub and its twin to those who could use the language with it, apart from the other
// hubs and their twins. Returns none if there aren't two people to choose from.
fn links_with_twin(
  room: Room,
  links: [Link],
  hubs: Hubs,
  hub: PersonId,
  language: Language,
) -> List<Link>? {
  proved require hub < room.people.size
  claim if result is some(candidates) { has_twin(room, links, hubs, hub, language, candidates) }

  partners = links.filter_map(link => other_end(link, hub)).filter(id => {
    id < room.people.size and not hubs.has(id) and can_pair(room, hub, id, language)
  })

  if partners.size < 2 { return none }

  var candidates = links.filter(link => not touches(link, hub))
  for id in partners { candidates.extend([(hub, id), (twin_of(room, hub), id)]) }
  candidates
}

fn most_pairs(room: Room, links: [Link]) -> List<Link> {
  proved require every link in links { link.0 < 2 * room.people.size }
  claim is_matching(result, links)

  partners = network_of(room, links).maximum_matching()

  // The library claims nothing of its answer, so that only chooses among links that are still free.
  var pairs = List<Link>()
  for link in links {
    if partners[link.0] is some(partner)
        and partner == link.1
        and not pairs.any(pair => overlap(pair, link)) {
      pairs.push(link)
    }
  }

  pairs
}

// Everyone has a second node, for their twin.
fn network_of(room: Room, links: [Link]) -> graph.Network {
  claim result.graph.node_count == 2 * room.people.size

  edges = links.map(((a, b)) => (Int(a), Int(b)))
  graph.Network.undirected(2 * room.people.size, edges) else panic("links join known ids")
}

fn partner_in(pairs: [Link], id: PersonId) -> PersonId? {
  claim if result is some(partner) { pairs.has((id, partner)) or pairs.has((partner, id)) }

  other_end(try pairs.first_where(pair => touches(pair, id)), id)
}

fn is_anyone_left_over(links: [Link], pairs: [Link]) -> Bool {
  paired = Set.of(pairs.flat_map(((a, b)) => [a, b]))
  links.any(((a, b)) => not paired.has(a) or not paired.has(b))
}

fn touches(link: Link, id: PersonId) -> Bool { link.0 == id or link.1 == id }

fn overlap(one: Link, other: Link) -> Bool { touches(one, other.0) or touches(one, other.1) }

fn other_end(link: Link, id: PersonId) -> PersonId? {
  if link.0 == id { link.1 } else if link.1 == id { link.0 } else { none }
}
