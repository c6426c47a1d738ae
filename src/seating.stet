// Turns groups into tables, by giving each a number and its languages.
import ./fairness
import ./grouping { Group }
import ./planner { Planner }
import ./room { Half, PersonId, Table, Turns }

// Seats the whole room. Where it can, a table keeps the number that one of its people had in
// `previous`, so that fewer have to move.
pub fn for_new_round(planner: Planner, previous: [Table]) -> List<Table> {
  var tables = List<Table>(), groups = planner.groups(planner.room.present.keys())
  for staying in [2, 1] {
    for earlier in previous {
      if tables.any(table => table.number == earlier.number) { continue }
      at = groups.find_where(group => group.count(id => earlier.members.has(id)) >= staying)
        else continue
      tables.push(table_for(planner, groups.remove(at), earlier.number))
    }
  }

  for group in groups { tables.push(table_for(planner, group, free_number(tables))) }
  tables
}

// Makes new tables of the people who are with the host, in the middle of a round.
pub fn for_those_waiting(planner: Planner, half: Half) -> List<Table> {
  var tables = copy planner.room.tables
  for group in planner.groups(planner.room.with_host().keys()) {
    table = table_for(planner, group, free_number(tables))
    tables.push(Table { ..table, turns: for_rest_of_round(table.turns, half) })
  }

  tables.split_off(planner.room.tables.size)
}

// Returns the table that's left when someone goes, if the others can carry on at it.
pub fn after_leaving(planner: Planner, table: Table, leaver: PersonId, half: Half) -> Table? {
  proved require planner.room.knows(table.members)

  members = table.members.filter(id => id != leaver)
  if members.size < 2 { return none }

  guests = fairness.guests(planner.room, planner.tally, members)
  turns = fairness.adapt_turns(guests, table.turns, planner.half)
    else for_rest_of_round(try fairness.choose_turns(guests, planner.half), half)
  Table { number: table.number, members, turns }
}

// If a table only gets one half, that goes to the language that it needs most.
fn for_rest_of_round(turns: Turns, half: Half) -> Turns {
  if half is :second { Turns { first: turns.first, second: turns.first } } else { turns }
}

fn table_for(planner: Planner, members: Group, number: Size) -> Table {
  proved require planner.room.knows(members)

  guests = fairness.guests(planner.room, planner.tally, members)
  turns = fairness.choose_turns(guests, planner.half) else panic("a planned group has a language")
  Table { number, members, turns }
}

fn free_number(tables: [Table]) -> Size {
  var number = 1
  while tables.any(table => table.number == number) { number += 1 }
  number
}
