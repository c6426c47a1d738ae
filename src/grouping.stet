// Splits people into pairs and trios, going by their languages alone.
import graph
import ./person { Language }
import ./room { PersonId, Room }

pub type Group = List<PersonId>

// Two people who could share a table.
type Link = (Int, Int)

// Returns each of `waiting` in one group. There are as many tables as the languages allow, those
// who are left over make trios of them where they can, and the rest are in groups of one.
pub fn split(room: Room, waiting: [PersonId]) -> List<Group> {
  var links = links_among(room, waiting)
  var pairs = most_pairs(room, links), groups = List<Group>()
  for learner in waiting {
    for language in room.people[learner].practices {
      if not is_anyone_left_over(links, pairs) { break }
      (trio, other_pairs) = make_trio(room, links, pairs.size, learner, language) else continue
      links.retain(link => not trio.any(id => touches(link, id)))
      pairs = other_pairs
      groups.push(trio)
    }
  }

  for (a, b) in pairs { groups.push([a, b]) }
  for id in waiting {
    if not groups.any(group => group.has(id)) { groups.push([id]) }
  }

  groups
}

fn links_among(room: Room, waiting: [PersonId]) -> List<Link> {
  var links = List<Link>()
  for at, a in waiting {
    for b in waiting[at + 1..] {
      if can_practice_with(room, a, b) or can_practice_with(room, b, a) { links.push((a, b)) }
    }
  }

  links
}

fn can_practice_with(room: Room, learner: PersonId, partner: PersonId) -> Bool {
  room.people[learner].practices.any(language => room.people[partner].lists(language))
}

// Looks for a trio around this learner that doesn't cost a table, even if every pair has to change
// to make room for it. The learner gets a twin, and each of them may pair with anyone who lists the
// language. If that gives one more pair, both have found a partner, and those make the trio.
fn make_trio(
  room: Room,
  links: [Link],
  pair_count: Size,
  learner: PersonId,
  language: Language,
) -> (Group, List<Link>)? {
  twin = room.people.size
  partners =
    links.filter_map(link => other_end(link, learner)).filter(id => room.people[id].lists(language))
  if partners.size < 2 { return none }

  var candidates = links.filter(link => not touches(link, learner))
  for id in partners { candidates.extend([(learner, id), (twin, id)]) }
  pairs = most_pairs(room, candidates)
  if pairs.size <= pair_count { return none }

  var trio: Group = [learner], others = List<Link>()
  for pair in pairs {
    partner = other_end(pair, learner) else other_end(pair, twin)
    if partner is some(id) { trio.push(id) } else { others.push(pair) }
  }

  (trio, others)
}

fn most_pairs(room: Room, links: [Link]) -> List<Link> {
  // The extra node is for the twin in `make_trio`.
  network = graph.Network.undirected(room.people.size + 1, links) else panic("links join known ids")
  var pairs = List<Link>()
  for id, partner in network.maximum_matching() {
    if partner is some(other) and id < other { pairs.push((id, other)) }
  }

  pairs
}

fn is_anyone_left_over(links: [Link], pairs: [Link]) -> Bool {
  paired = Set.of(pairs.flat_map(((a, b)) => [a, b]))
  links.any(((a, b)) => not paired.has(a) or not paired.has(b))
}

fn touches(link: Link, id: PersonId) -> Bool { link.0 == id or link.1 == id }

fn other_end(link: Link, id: PersonId) -> Int? {
  if link.0 == id { link.1 } else if link.1 == id { link.0 } else { none }
}
