// Turns groups into tables, by giving each a number and its languages.
import ./fairness
import ./grouping { Group }
import ./guest_list
import ./planner { Planner, can_have_tables, is_wait_shared }
import ./request { Obstacle, Request }
import ./room { PersonId, Room, Table, Turns, are_apart, is_pair_or_trio }
import ./turn_rules
import ./variety { with_variety }

// If there's an obstacle to the host's request, the tables are as they'd be without it.
pub data Plan { tables: List<Table>, obstacle: Obstacle? = none }

// Seats the whole room.
pub fn for_new_round(planner: Planner, request: Request?) -> Plan {
  claim planner.room.can_seat(result.tables)
    and planner.room.shares_wait(result.tables, planner.waited)
  claim if request is some(asked) and result.obstacle is none { asked.is_met_by(result.tables) }
  claim request is not none or result.obstacle is none

  announced = planner.announced_tables()
  usual = planner.groups(planner.room.present.keys())
  asked = request else return Plan { tables: numbered(planner, usual, announced) }
  groups = asked.regroup(planner, usual) catch obstacle {
    return Plan { tables: numbered(planner, usual, announced), obstacle }
  }

  Plan { tables: numbered(planner, groups, asked.standing(announced, groups)) }
}

// How many of a table's people a group needs, to take its number.
table Overlap  | people: Size {
  two_together | 2
  anyone       | 1
}

type NumberOffer { table: read Table, to: Overlap }

// The numbers of earlier tables, so that fewer people have to move. Where two offers are for the
// same number or the same group, the first wins.
fn number_offers(planner: Planner, standing: [Table]) -> List<NumberOffer> {
  var offers = List<NumberOffer>()

  // People may already be heading for a table that stands, so its arrows mustn't change.
  for table in standing { offers.push(NumberOffer { table, to: :two_together }) }

  // Those who stay together needn't get up.
  for table in planner.room.tables { offers.push(NumberOffer { table, to: :two_together }) }

  // Two who are left of a table that a request broke up can still follow their arrows.
  for table in planner.announced_tables() { offers.push(NumberOffer { table, to: :two_together }) }

  // Failing all those, one person keeps their arrow, or their seat if there are no arrows yet.
  for table in planner.announced else planner.room.tables {
    offers.push(NumberOffer { table, to: :anyone })
  }

  offers
}

// `standing` has the announced tables, less any that a request has broken up. A group that isn't
// offered a number takes the lowest that's free.
fn numbered(planner: Planner, take groups: List<Group>, standing: [Table]) -> List<Table> {
  spec waiting = planner.room.present.keys()
  proved require can_have_tables(planner.room, waiting, groups)
  proved require is_wait_shared(planner.room, waiting, groups, planner.waited)
  claim planner.room.can_seat(result) and planner.room.shares_wait(result, planner.waited)
  claim every group in old groups {
    any table in result { table.members == group }
  }

  var tables = List<Table>()
  spec planned = groups
  for offer in number_offers(planner, standing) {
    invariant are_tables_of(planned, tables, groups)
    invariant planner.room.can_seat(tables) and are_unseated(groups, tables)
    invariant can_have_tables(planner.room, waiting, groups)

    earlier = offer.table
    if tables.any(table => table.number == earlier.number) { continue }
    at = groups.find_where(group => group.count(id => earlier.members.has(id)) >= offer.to.people)
      else continue
    table = table_for(planner, groups.remove(at), earlier.number)
    proof add_table(planner.room, tables, table)
    tables.push(table)
  }

  for done, group in groups {
    invariant planner.room.can_seat(tables) and are_unseated(groups[done..], tables)
    invariant are_tables_of(planned, tables, groups[done..])

    table = table_for(planner, group, free_number(tables))
    proof add_table(planner.room, tables, table)
    tables.push(table)
  }

  tables
}

// Chooses the languages again as a round starts. They were planned for the tally that the last
// round would have left if none of it had been skipped.
pub fn at_start(planner: Planner, planned: [Table]) -> List<Table> {
  proved require planner.room.can_seat(planned)
  claim planner.room.can_seat(result) and every table in result { is_fair(planner, table) }
  claim result.size == planned.size
  claim every at, table in result {
    table.number == planned[at].number and table.members == planned[at].members
  }

  planned.map(table => table_for(planner, table.members, table.number))
}

pub spec fn is_fair(planner: Planner, table: Table) -> Bool {
  turn_rules.is_fair(planner.room, planner.tally, table.members, table.turns, planner.half)
}

// Makes new tables of the people who are with the host, in the middle of a round.
pub fn for_those_waiting(planner: Planner, elapsed: Duration) -> List<Table> {
  claim planner.room.can_add(result)
  claim elapsed >= planner.half or every table in result { is_fair(planner, table) }

  groups = planner.groups(planner.room.with_host().keys())
  prove are_unseated(groups, planner.room.tables)
  var tables = List<Table>()
  for done, group in groups {
    invariant planner.room.can_add(tables) and are_unseated(groups[done..], tables)
    invariant elapsed >= planner.half or every table in tables { is_fair(planner, table) }

    var table = table_for(planner, group, free_number(tables, planner.room.tables))
    table.turns = for_rest_of_round(table.turns, elapsed, planner.half)
    proof add_table(planner.room, tables, table)
    prove every other in planner.room.tables { are_apart(table, other) }
    tables.push(table)
  }

  tables
}

proof fn add_table(room: Room, tables: [Table], table: Table) {
  require room.can_seat(tables), room.is_good_table(table)
  require every other in tables { are_apart(table, other) }
  claim room.can_seat(tables + [table])
}

// The tables are of the planned groups, and of all but those that are `left`.
spec fn are_tables_of(planned: [Group], tables: [Table], left: [Group]) -> Bool {
  (every table in tables { planned.has(table.members) })
    and (every group in left { planned.has(group) })
    and every group in planned {
      left.has(group) or any table in tables { table.members == group }
    }
}

spec fn are_unseated(groups: [Group], tables: [Table]) -> Bool {
  every group in groups {
    every table in tables {
      every id in group { not table.members.has(id) }
    }
  }
}

// Returns the table that's left when someone goes, if the others can carry on at it.
pub fn after_leaving(
  planner: Planner,
  table: Table,
  leaver: PersonId,
  elapsed: Duration,
) -> Table? {
  proved require planner.room.knows(table.members) and is_pair_or_trio(table.members)
  proved require table.members.has(leaver)
  claim if result is some(rest) {
    rest.number == table.number
      and is_pair_or_trio(rest.members)
      and (every id in rest.members { id != leaver and table.members.has(id) })
      and planner.room.can_use(rest.members, rest.turns.first)
      and planner.room.can_use(rest.members, rest.turns.second)
  }

  claim if result is some(rest) { elapsed >= planner.half or is_fair(planner, rest) }
  spec others = table.members.filter(id => id != leaver)
  claim if others.size >= 2 and planner.room.can_use(others, table.turns.first) {
    result is some(rest)
      and rest.members == others
      and rest.turns.first == table.turns.first
      and is_fair(planner, rest)
  }

  members = table.members.filter(id => id != leaver)
  if members.size < 2 { return none }

  guests = guest_list.of(planner.room, planner.tally, members)
  turns = if fairness.adapt_turns(guests, table.turns, planner.half) is some(adapted) {
    with_variety(guests, planner.tally, adapted, kept: [table.turns.first, table.turns.second])
  } else {
    chosen = try fairness.choose_turns(guests, planner.half)
    for_rest_of_round(with_variety(guests, planner.tally, chosen), elapsed, planner.half)
  }

  Table { number: table.number, members, turns }
}

// Once a round is under way, the second half is the longer, so it goes to the language that's
// needed most.
fn for_rest_of_round(turns: Turns, elapsed: Duration, half: Duration) -> Turns {
  if elapsed == 0s { return turns }
  Turns { first: if elapsed < half { turns.second } else { turns.first }, second: turns.first }
}

fn table_for(planner: Planner, members: Group, number: Size) -> Table {
  proved require planner.room.can_talk(members)
  claim result.number == number and result.members == members and is_fair(planner, result)
  claim planner.room.can_use(members, result.turns.first)
    and planner.room.can_use(members, result.turns.second)

  guests = guest_list.of(planner.room, planner.tally, members)
  turns = fairness.choose_turns(guests, planner.half) else panic("a planned group has a language")
  Table { number, members, turns: with_variety(guests, planner.tally, turns) }
}

fn free_number(planned: [Table], open: [Table] = []) -> Size {
  claim every table in planned { table.number != result }
  claim every table in open { table.number != result }

  var number = 1
  while planned.any(table => table.number == number) or open.any(table => table.number == number) {
    number += 1
  }

  number
}
