// The host's request that two people sit together, and how the next round makes room for it.
part proofs/request

import ./grouping { Group, can_talk, headcount, left_out }
import ./person { Language }
import ./planner { Planner, can_have_tables, is_wait_shared, split_has_tables }
import ./room { PersonId, Room, Table, is_pair_or_trio }
import ./small_room

// The two are in the order in which they were picked.
pub data Request { first: PersonId, second: PersonId } where first != second

// Why a request can't be met. With `due_a_seat`, that person would wait for a second round running.
pub type Obstacle =
  | absent(PersonId)
  | no_language
  | no_speaker
  | costs_table
  | costs_seat
  | due_a_seat(PersonId)

// What the host is told of a request that couldn't be taken, or couldn't be kept.
pub type Setback = refused(Obstacle) | dropped(Obstacle)

// What the quick search came to.
type Outcome = met(List<Group>) | blocked(Obstacle)

// The most tables around which the rest of the room is planned, since each takes as long as
// planning a round.
const most_plans = 4

pub spec fn Request.is_met_by(self, tables: [Table]) -> Bool {
  any table in tables { table.members.has(@first) and table.members.has(@second) }
}

fn Request.is_within(self, group: [PersonId]) -> Bool { group.has(@first) and group.has(@second) }

// Returns groups that have the two together, with as many tables and seats as the `usual` ones, and
// with the wait shared.
pub fn Request.regroup(self, planner: Planner, usual: [Group]) -> List<Group> {
  spec everyone = planner.room.present.keys()
  proved require can_have_tables(planner.room, everyone, usual)
  proved require is_wait_shared(planner.room, everyone, usual, planner.waited)
  claim if succeeds { @is_granted_by(planner, result) }

  for id in [@first, @second] {
    if not planner.room.present.has(id) { fail Obstacle.absent(id) }
  }

  // The quick search can miss a seating, or break up an announced table that could have stood. So
  // its answer gives way to that of the full search, which only a small room can afford.
  quick = @around_their_table(planner, usual)
  could_do_better =
    quick is not :met(groups) or @disturbs_others(planner.announced_tables(), groups)
  is_small = planner.room.present.size <= small_room.max_size
  if could_do_better and is_small and @best_of_all(planner, usual) is some(best) { return best }

  match take quick {
    :met(groups) => groups
    :blocked(obstacle) => fail obstacle
  }
}

pub spec fn Request.is_granted_by(self, planner: Planner, groups: [Group]) -> Bool {
  everyone = planner.room.present.keys()
  can_have_tables(planner.room, everyone, groups)
    and is_wait_shared(planner.room, everyone, groups, planner.waited)
    and any group in groups { group.has(@first) and group.has(@second) }
}

// The tables that have neither of the two, or both already.
fn Request.unaffected(self, tables: [Table]) -> List<Table> {
  tables.filter(table => table.members.has(@first) == table.members.has(@second))
}

// These groups change an announced table that the request itself doesn't affect.
fn Request.disturbs_others(self, announced: [Table], groups: [Group]) -> Bool {
  @unaffected(announced).any(table => not groups.has(table.members))
}

// Those of the `announced` tables that these groups leave standing, if only with a new third.
pub fn Request.standing(self, announced: [Table], groups: [Group]) -> List<Table> {
  @unaffected(announced)
    .filter(table => groups.any(group => table.members.all(id => group.has(id))))
}

// The full search. Of all the seatings that meet the request within the rules, it returns the one
// that leaves the most announced tables as they were, or none if there's none.
fn Request.best_of_all(self, planner: Planner, usual: [Group]) -> List<Group>? {
  proved require planner.room.present.size <= small_room.max_size
  claim if result is some(groups) { @is_granted_by(planner, groups) }

  everyone = planner.room.present.keys()
  most_alone = left_out(everyone, usual).size
  var best: List<Group>? = none, best_rank = (0, 0, i128(0))
  for split in small_room.splits(planner.room, everyone, usual.size, most_alone) {
    invariant if best is some(groups) { @is_granted_by(planner, groups) }

    groups = split.filter(group => group.size > 1)
    proof split_has_tables(planner.room, everyone, groups)
    if not groups.any(group => @is_within(group)) { continue }
    if not planner.due_a_seat(everyone, groups).is_empty() { continue }

    standing = @standing(planner.announced_tables(), groups)
    unchanged = standing.count(table => groups.has(table.members))
    rank = (standing.size, unchanged, planner.total(groups))
    if best is none or rank > best_rank { (best, best_rank) = (groups, rank) }
  }

  best
}

// The quick search. It settles the table for the two first, and plans everyone else as ever.
fn Request.around_their_table(self, planner: Planner, usual: [Group]) -> Outcome {
  spec everyone = planner.room.present.keys()
  proved require planner.room.present.has(@first) and planner.room.present.has(@second)
  proved require can_have_tables(planner.room, everyone, usual)
  proved require is_wait_shared(planner.room, everyone, usual, planner.waited)
  claim if result is :met(groups) { @is_granted_by(planner, groups) }

  room = planner.room
  if usual.any(group => @is_within(group)) { return :met(copy usual) }

  choices = @possible_tables(planner)
  if choices.is_empty() {
    return :blocked(if @has_beginner(room) { :no_speaker } else { :no_language })
  }

  var obstacle = Obstacle.costs_table, plans = 0
  for table in choices {
    others = room.present.keys().filter(id => not table.has(id))

    // A split is much quicker than a plan, and rules out most of the thirds who won't do.
    rough = grouping.split(room, others).filter(group => group.size > 1)
    if rough.size + 1 < usual.size { continue }
    if obstacle is :costs_table { obstacle = :costs_seat }
    if table.size == 3 and headcount(rough) + 3 < headcount(usual) { continue }
    if plans == most_plans { break }
    plans += 1

    due = planner.due_a_seat(others, [copy table])
    groups = Planner { ..planner, seated_first: due }.groups(others)
    if headcount(groups) + table.size < headcount(usual) { continue }

    with_host = left_out(others, groups)
    if table.size == 2 and with_host.any(id => can_talk(planner.room, [@first, @second, id])) {
      continue
    }

    if with_host.first_where(id => due.has(id)) is some(id) {
      obstacle = :due_a_seat(id)
      continue
    }

    proof add_table(room, others, groups, table, planner.waited)
    return :met(groups + [copy table])
  }

  :blocked(obstacle)
}

// A table for the two and a third, with that person's wait and languages.
type Trio { table: Group, score: Int, has_waited: Bool, languages: List<List<Language>> }

// The two alone come first, and then the two with each third, starting with those who waited and
// then with the best. Of thirds who are alike in their languages and their wait, one stands for
// all.
fn Request.possible_tables(self, planner: Planner) -> List<Group> {
  proved require planner.room.present.has(@first) and planner.room.present.has(@second)
  claim every table in result { @fits(planner.room, table) }

  pair = [@first, @second].sorted()
  prove is_pair_or_trio(pair) and pair.size == 2
  var trios = List<Trio>()
  for id in planner.room.present.keys() {
    invariant every trio in trios { @fits(planner.room, trio.table) }

    if pair.has(id) { continue }
    table = [@first, @second, id].sorted()
    score = planner.score(table) else continue
    prove @fits(planner.room, table)
    person = planner.room.people[id]
    trios.push(Trio {
      table,
      score,
      has_waited: planner.waited.has(id),
      languages: [person.speaks, person.practices, person.beginner_in],
    })
  }

  var tables = List<Group>(), kinds = Set<(Bool, List<List<Language>>)>()
  if can_talk(planner.room, pair) { tables.push(pair) }
  for trio in trios.sorted_by(trio => (not trio.has_waited, -trio.score)) {
    invariant every table in tables { @fits(planner.room, table) }

    if kinds.add((trio.has_waited, trio.languages)) { tables.push(trio.table) }
  }

  tables
}

spec fn Request.fits(self, room: Room, table: Group) -> Bool {
  opaque
  is_pair_or_trio(table)
    and room.can_talk(table)
    and table.has(@first)
    and table.has(@second)
    and every id in table { room.present.has(id) }
}

// One of the two is a beginner in a language that the other lists.
fn Request.has_beginner(self, room: Room) -> Bool {
  proved require @first < room.people.size and @second < room.people.size

  (one, other) = (room.people[@first], room.people[@second])
  one.beginner_in.any(language => other.lists(language))
    or other.beginner_in.any(language => one.lists(language))
}
