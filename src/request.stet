// The host's request that two people sit together, and how the next round makes room for it.
import ./grouping { Group }
import ./person { Language }
import ./planner { Planner, can_have_tables, is_wait_shared }
import ./room { PersonId, Room, Table, is_pair_or_trio }

// The two are in the order in which they were picked.
pub data Request { first: PersonId, second: PersonId } where first != second

// Why a request can't be met. With `due_a_seat`, that person would wait for a second round running.
pub type Obstacle =
  | absent(PersonId)
  | no_language
  | no_speaker
  | costs_table
  | costs_seat
  | due_a_seat(PersonId)

// What the host is told of a request that couldn't be taken, or couldn't be kept.
pub type Setback = refused(Obstacle) | dropped(Obstacle)

// The most tables around which the rest of the room is planned, since each takes as long as
// planning a round.
const most_plans = 4

pub spec fn Request.is_met_by(self, tables: [Table]) -> Bool {
  any table in tables { table.members.has(@first) and table.members.has(@second) }
}

fn Request.is_within(self, group: [PersonId]) -> Bool { group.has(@first) and group.has(@second) }

// Returns groups that have the two together, with as many tables and seats as the `usual` ones, and
// with the wait shared. Their table is settled first, and everyone else is planned as ever.
pub fn Request.regroup(self, planner: Planner, usual: [Group]) -> List<Group> {
  spec everyone = planner.room.present.keys()
  proved require can_have_tables(planner.room, everyone, usual)
  proved require is_wait_shared(planner.room, everyone, usual, planner.waited)
  claim if succeeds {
    can_have_tables(planner.room, everyone, result)
      and is_wait_shared(planner.room, everyone, result, planner.waited)
      and any group in result { group.has(@first) and group.has(@second) }
  }

  room = planner.room
  for id in [@first, @second] {
    if not room.present.has(id) { fail Obstacle.absent(id) }
  }

  if usual.any(group => @is_within(group)) { return usual }

  choices = @possible_tables(planner)
  if choices.is_empty() {
    fail if @has_beginner(room) { Obstacle.no_speaker } else { Obstacle.no_language }
  }

  var obstacle = Obstacle.costs_table, plans = 0
  for table in choices {
    others = room.present.keys().filter(id => not table.has(id))

    // A split is much quicker than a plan, and rules out most of the thirds who won't do.
    rough = grouping.split(room, others).filter(group => group.size > 1)
    if rough.size + 1 < usual.size { continue }
    if obstacle is :costs_table { obstacle = :costs_seat }
    if table.size == 3 and seats(rough) + 3 < seats(usual) { continue }
    if plans == most_plans { break }
    plans += 1

    due = due_a_seat(planner, others, table)
    groups = Planner { ..planner, seated_first: due }.groups(others)
    if seats(groups) + table.size < seats(usual) { continue }

    left_out = others.filter(id => not groups.any(group => group.has(id)))
    if table.size == 2 and left_out.any(id => can_talk(planner, with_member(table, id))) {
      continue
    }

    if left_out.first_where(id => due.has(id)) is some(id) {
      obstacle = :due_a_seat(id)
      continue
    }

    proof add_table(room, others, groups, table, planner.waited)
    return groups + [copy table]
  }

  fail obstacle
}

proof fn add_table(
  room: Room,
  others: [PersonId],
  groups: [Group],
  table: Group,
  waited: [PersonId],
) {
  require can_have_tables(room, others, groups), is_pair_or_trio(table), room.can_talk(table)
  require every id in table { room.present.has(id) }
  require every id in others { room.present.has(id) and not table.has(id) }
  require every id in room.present { others.has(id) or table.has(id) }
  require is_wait_shared(room, others, groups, waited)
  require every id in others {
    not waited.has(id)
      or not room.could_swap_in(id, table, waited)
      or any group in groups { group.has(id) }
  }

  claim can_have_tables(room, room.present.keys(), groups + [table])
  claim is_wait_shared(room, room.present.keys(), groups + [table], waited)
}

// A table for the two and a third, with that person's wait and languages.
type Trio { table: Group, score: Int, has_waited: Bool, languages: List<List<Language>> }

// The two alone come first, and then the two with each third, starting with those who waited and
// then with the best. Of thirds who are alike in their languages and their wait, one stands for
// all.
fn Request.possible_tables(self, planner: Planner) -> List<Group> {
  proved require planner.room.present.has(@first) and planner.room.present.has(@second)
  claim every table in result { @fits(planner.room, table) }

  pair = with_member([@first], @second)
  prove is_pair_or_trio(pair) and pair.size == 2
  var trios = List<Trio>()
  for id in planner.room.present.keys() {
    invariant every trio in trios { @fits(planner.room, trio.table) }

    if pair.has(id) { continue }
    table = with_member(pair, id)
    score = planner.score(table) else continue
    prove @fits(planner.room, table)
    person = planner.room.people[id]
    trios.push(Trio {
      table,
      score,
      has_waited: planner.waited.has(id),
      languages: [person.speaks, person.practices, person.beginner_in],
    })
  }

  var tables = List<Group>(), kinds = Set<(Bool, List<List<Language>>)>()
  if can_talk(planner, pair) { tables.push(pair) }
  for trio in trios.sorted_by(trio => (not trio.has_waited, -trio.score)) {
    invariant every table in tables { @fits(planner.room, table) }

    if kinds.add((trio.has_waited, trio.languages)) { tables.push(trio.table) }
  }

  tables
}

spec fn Request.fits(self, room: Room, table: Group) -> Bool {
  opaque
  is_pair_or_trio(table)
    and room.can_talk(table)
    and table.has(@first)
    and table.has(@second)
    and every id in table { room.present.has(id) }
}

// One of the two is a beginner in a language that the other lists.
fn Request.has_beginner(self, room: Room) -> Bool {
  proved require @first < room.people.size and @second < room.people.size

  (one, other) = (room.people[@first], room.people[@second])
  one.beginner_in.any(language => other.lists(language))
    or other.beginner_in.any(language => one.lists(language))
}

// Those of `others` who waited last time, and could take the seat of someone here who didn't.
fn due_a_seat(planner: Planner, others: [PersonId], table: Group) -> List<PersonId> {
  proved require planner.room.knows(others) and planner.room.knows(table) and is_pair_or_trio(table)
  claim every id in others {
    result.has(id)
      == (planner.waited.has(id) and planner.room.could_swap_in(id, table, planner.waited))
  }

  others.filter(id => planner.waited.has(id) and could_swap_in(planner, id, table))
}

fn could_swap_in(planner: Planner, id: PersonId, table: Group) -> Bool {
  proved require planner.room.knows(table)
    and is_pair_or_trio(table)
    and id < planner.room.people.size
  claim result == planner.room.could_swap_in(id, table, planner.waited)

  table.any(other => {
    not planner.waited.has(other)
      and can_talk(planner, table.filter(member => member != other) + [id])
  })
}

fn with_member(group: [PersonId], id: PersonId) -> Group {
  claim result.size == group.size + 1
  claim every other: PersonId { result.has(other) == (other == id or group.has(other)) }
  claim if not group.has(id) and (group.size == 1 or (group.size == 2 and is_pair_or_trio(group))) {
    is_pair_or_trio(result)
  }

  var larger = copy group
  larger.push(id)
  larger.sort()
  larger
}

fn can_talk(planner: Planner, group: Group) -> Bool {
  proved require planner.room.knows(group) and group.size <= 3
  claim result == (group.size < 2 or planner.room.can_talk(group))

  planner.score(group) is not none
}

fn seats(groups: [Group]) -> Int { groups.flatten().size }
