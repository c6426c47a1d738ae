// Turns groups into tables, by giving each a number and its languages.
import ./fairness
import ./grouping { Group }
import ./planner { Planner }
import ./room { Table, Turns }

// Seats the whole room. Where it can, a table keeps the number that one of its people had in
// `previous`, so that fewer have to move.
pub fn for_new_round(planner: Planner, previous: [Table]) -> List<Table> {
  var tables = List<Table>(), groups = planner.groups(planner.room.present.keys())
  for staying in [2, 1] {
    for earlier in previous {
      if tables.any(table => table.number == earlier.number) { continue }
      at = groups.find_where(group => group.count(id => earlier.members.has(id)) >= staying)
        else continue
      tables.push(table_for(planner, groups.remove(at), earlier.number))
    }
  }

  for group in groups { tables.push(table_for(planner, group, free_number(tables))) }
  tables
}

fn table_for(planner: Planner, members: Group, number: Size) -> Table {
  guests = fairness.guests(planner.room, planner.tally, members)
  turns = fairness.choose_turns(guests, planner.half) else panic("a planned group has a language")
  Table { number, members, turns }
}

fn free_number(tables: [Table]) -> Size {
  var number = 1
  while tables.any(table => table.number == number) { number += 1 }
  number
}
