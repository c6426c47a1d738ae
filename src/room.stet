// Who is here, and who sits where. The seating rules are claims on Room, so no planner and no key
// can break them.
part proofs/room

import unicode
import ./person { Language, Person }

// A position in `Room.people`, which only grows.
pub type PersonId = Size

// The language for each half of a round. The two may be the same.
pub data Turns { first: Language, second: Language }

pub type Half = first | second

pub fn Turns.during(self, half: Half) -> Language {
  match half {
    :first => @first
    :second => @second
  }
}

pub data Table { number: Size, members: List<PersonId>, turns: Turns }

// Whoever is present and at none of the `tables` is with the host.
pub type Room {
  pub readonly people: List<Person> = [],
  pub readonly present: Set<PersonId> = Set(),
  pub readonly tables: List<Table> = [],
}
  claim every id in @present { id < @people.size }
  // **Pairs and trios,** of people who are here.
  claim every table in @tables { is_pair_or_trio(table.members) }
  claim every table in @tables {
    every id in table.members { @present.has(id) }
  }
  // **One table each,** and no number on two tables.
  claim every i, one in @tables {
    every j, other in @tables { i == j or are_apart(one, other) }
  }
  // **Listed languages only.**
  claim every table in @tables {
    every id in table.members { id < @people.size and can_follow(@people[id], table.turns) }
  }
  // **No table opens with a beginner and no speaker.** That covers the two who are left of a trio,
  // since any change to a table makes it a new one. A mark that's added later doesn't.
  claim every method {
    every table in @tables { (old @tables).has(table) or @supports_beginners(table) }
  }

spec fn Room.supports_beginners(self, table: Table) -> Bool {
  every language in [table.turns.first, table.turns.second] {
    every id in table.members {
      id < @people.size
        and (not @people[id].beginner_in.has(language) or any other in table.members {
          other != id and other < @people.size and @people[other].speaks.has(language)
        })
    }
  }
}

pub fn is_pair_or_trio(members: [PersonId]) -> Bool {
  match members {
    [a, b] => a != b
    [a, b, c] => a != b and a != c and b != c
    else => false
  }
}

pub fn are_apart(one: Table, other: Table) -> Bool {
  one.number != other.number and one.members.all(id => not other.members.has(id))
}

fn can_follow(person: Person, turns: Turns) -> Bool {
  claim result == every language in [turns.first, turns.second] {
    person.speaks.has(language) or person.practices.has(language)
  }

  person.lists(turns.first) and person.lists(turns.second)
}

pub table Refusal | message: Str {
  name_taken      | "Someone has that name already. Add an initial."
  language_in_use | "Their table is using a language that this would remove."
}

pub fn Room.new() -> Room { Room {} }

pub fn Room.find(self, name: Str) -> PersonId? {
  @people.find_where(person => person.is_named(name))
}

pub fn Room.by_name(self) -> List<PersonId> {
  ids = List.filled_by(@people.size, id => PersonId(id))
  ids.sorted_by(id => unicode.nfd(unicode.name_key(@people[id].name)))
}

pub fn Room.table_of(self, id: PersonId) -> Table? {
  @tables.first_where(table => table.members.has(id))
}

pub fn Room.with_host(self) -> Set<PersonId> {
  claim @has_one_place_each(@tables, result)

  @left_out_of(@tables)
}

// Who would be with the host if these were the tables.
pub fn Room.left_out_of(self, tables: [Table]) -> Set<PersonId> {
  claim every id: PersonId {
    result.has(id) == (@present.has(id) and every table in tables { not table.members.has(id) })
  }

  claim if @can_seat(tables) { @has_one_place_each(tables, result) }

  @present.filter(id => not tables.any(table => table.members.has(id)))
}

// **Exactly one place** for everyone who is here, and none for anyone else.
pub spec fn Room.has_one_place_each(self, tables: [Table], with_host: Set<PersonId>) -> Bool {
  every id: PersonId {
    tables.count(table => table.members.has(id)) + (if with_host.has(id) { 1 } else { 0 })
      == (if @present.has(id) { 1 } else { 0 })
  }
}

pub spec fn Room.knows(self, ids: [PersonId]) -> Bool {
  every id in ids { id < @people.size }
}

// These people match, since there's a language that they can use.
pub spec fn Room.can_talk(self, ids: [PersonId]) -> Bool {
  any language: Language { @can_use(ids, language) }
}

// They all list this language, one of them is practicing it, and any beginner has a speaker.
pub spec fn Room.can_use(self, ids: [PersonId], language: Language) -> Bool {
  (every id in ids { id < @people.size and @people[id].lists(language) })
    and (any id in ids { id < @people.size and @people[id].practices.has(language) })
    and @has_speaker_for_beginners(ids, language)
}

pub spec fn Room.has_speaker_for_beginners(self, ids: [PersonId], language: Language) -> Bool {
  (any id in ids { id < @people.size and @people[id].speaks.has(language) }) or every id in ids {
    id < @people.size and not @people[id].beginner_in.has(language)
  }
}

// Someone could take the seat of a member who isn't one of `waited`, and leave the table a
// language.
pub spec fn Room.could_swap_in(
  self,
  id: PersonId,
  members: [PersonId],
  waited: [PersonId],
) -> Bool {
  opaque
  any other in members { not waited.has(other) and @can_replace(members, other, id) }
}

pub spec fn Room.can_replace(self, members: [PersonId], leaver: PersonId, id: PersonId) -> Bool {
  opaque
  @can_talk(members.filter(member => member != leaver) + [id])
}

// **The wait is shared.** None of `waited` is left with the host by these tables, if a simple swap
// would seat them.
pub spec fn Room.shares_wait(self, tables: [Table], waited: [PersonId]) -> Bool {
  every id in waited {
    not @present.has(id)
      or (any table in tables { table.members.has(id) })
      or every table in tables { not @could_swap_in(id, table.members, waited) }
  }
}

pub fn Room.register(edit self, take person: Person) -> PersonId {
  claim @tables == old @tables

  if @find(person.name) is not none { fail Refusal.name_taken }
  @people.push(person)
  @people.size - 1
}

pub fn Room.amend(edit self, id: PersonId, take person: Person) {
  require id < @people.size
  claim @tables == old @tables

  if @find(person.name) is some(other) and other != id { fail Refusal.name_taken }
  if @tables.any(table => table.members.has(id) and not can_follow(person, table.turns)) {
    fail Refusal.language_in_use
  }

  @people[id] = person
}

pub fn Room.arrive(edit self, id: PersonId) {
  require id < @people.size
  claim @present.has(id) and @tables == old @tables

  @present.add(id)
}

// This closes their table, so their partners are then with the host.
pub fn Room.leave(edit self, id: PersonId) {
  claim not @present.has(id)
  claim every table in old @tables { table.members.has(id) or @tables.has(table) }
  claim every table in @tables { (old @tables).has(table) and not table.members.has(id) }

  if @tables.find_where(table => table.members.has(id)) is some(at) { @tables.remove(at) }
  @present.swap_remove(id)
}

fn Room.can_open(self, table: Table) -> Bool {
  is_pair_or_trio(table.members)
    and table.members.all(id => @present.has(id) and can_follow(@people[id], table.turns))
    and @tables.all(other => are_apart(table, other))
}

// These tables could all be opened, once the room's own were closed.
pub spec fn Room.can_seat(self, tables: [Table]) -> Bool {
  (every table in tables { @is_good_table(table) }) and every i, one in tables {
    every j, other in tables { i == j or are_apart(one, other) }
  }
}

// These tables could all be opened beside the room's own.
pub spec fn Room.can_add(self, tables: [Table]) -> Bool {
  @can_seat(tables) and every table in tables {
    every other in @tables { are_apart(table, other) }
  }
}

pub spec fn Room.is_good_table(self, table: Table) -> Bool {
  is_pair_or_trio(table.members)
    and (every id in table.members { @present.has(id) })
    and @can_use(table.members, table.turns.first)
    and @can_use(table.members, table.turns.second)
}

pub fn Room.open_table(edit self, take table: Table) {
  require @can_open(table)

  // **That check never fails,** so it can't stop the clock.
  proved require @can_open(table)
  proved require @is_good_table(table)

  claim @tables == old @tables + [old table]

  @tables.push(table)
}

pub fn Room.close_tables(edit self) { @tables.clear() }
