// How long each person has practiced and helped, and who has met whom.
import ./person { Language }
import ./room { Half, PersonId, Room, Table }

// `practiced` and `helped` cover every evening, including this one.
pub data Account {
  practiced: Duration = 0s,
  helped: Duration = 0s,
  practiced_tonight: Duration = 0s,
}

// The practice that would make up for their help. It's negative for someone who is ahead.
pub fn Account.owed(self) -> Duration { @helped - @practiced }

pub data Tally {
  accounts: Map<PersonId, Account> = Map(),
  // Tonight's practice in each language. It isn't saved.
  by_language: Map<(PersonId, Language), Duration> = Map(),
  // How many rounds have begun, on all evenings.
  rounds: Size = 0,
  // The last round in which two people shared a table. The lower id comes first.
  last_met: Map<(PersonId, PersonId), Size> = Map(),
}

pub fn Tally.account(self, id: PersonId) -> Account { @accounts.get(id) else Account {} }

pub fn Tally.practiced_in(self, id: PersonId, language: Language) -> Duration {
  @by_language.get((id, language)) else 0s
}

pub fn Tally.last_meeting(self, a: PersonId, b: PersonId) -> Size? {
  @last_met.get((min(a, b), max(a, b)))
}

// The last round in which someone was at a table, or 0 if they never have been.
pub fn Tally.last_round(self, id: PersonId) -> Size {
  var latest: Size = 0
  for (a, b), round in @last_met {
    if a == id or b == id { latest = max(latest, round) }
  }

  latest
}

pub fn Tally.record_meeting(edit self, a: PersonId, b: PersonId, round: Size) {
  @last_met[(min(a, b), max(a, b))] = round
}

// Counts a stretch of time for which the room was seated as it is now.
pub fn Tally.credit(edit self, room: Room, half: Half, time: Duration) {
  // **Time is counted as it's spent,** and for nobody who isn't at a table.
  claim every id: PersonId {
    is_credited(
      (old self).account(id),
      @account(id),
      practice_in(room, half, id, time),
      help_in(room, half, id, time),
    )
  }

  for id in room.present {
    invariant every other: PersonId {
      if room.present.has(other) and not _rest.has(other) {
        is_credited(
          (old self).account(other),
          @account(other),
          practice_in(room, half, other, time),
          help_in(room, half, other, time),
        )
      } else {
        @account(other) == (old self).account(other)
      }
    }

    table = room.table_of(id) else continue
    taken = role(room, table, half, id)
    @accounts.get_or_insert(id, Account {}).add(time, taken)
    if taken.is_practice {
      @by_language.get_or_insert((id, table.turns.during(half)), 0s) += time
    }

    for partner in table.members {
      if id < partner { @record_meeting(id, partner, @rounds) }
    }
  }
}

// Peers are learners with no speaker at their table. They help each other as they practice, so
// their time counts as both. Otherwise they would run up a debt that is owed to nobody. A change of
// details can leave a table with no learner, and its people are then just chatting.
pub table Role | is_practice: Bool | is_help: Bool {
  learner      | true              | false
  helper       | false             | true
  peer         | true              | true
  chatting     | false             | false
}

pub fn role(room: Room, table: Table, half: Half, id: PersonId) -> Role {
  language = table.turns.during(half)
  is_learner = room.people[id].practices.has(language)
  if table.members.all(member => room.people[member].practices.has(language) == is_learner) {
    if is_learner { :peer } else { :chatting }
  } else {
    if is_learner { :learner } else { :helper }
  }
}

fn Account.add(edit self, time: Duration, taken: Role) {
  if taken.is_help { @helped += time }
  if taken.is_practice {
    @practiced += time
    @practiced_tonight += time
  }
}

pub spec fn is_credited(
  before: Account,
  after: Account,
  practice: Duration,
  help: Duration,
) -> Bool {
  after.practiced == before.practiced + practice
    and after.practiced_tonight == before.practiced_tonight + practice
    and after.helped == before.helped + help
}

// Someone practices while their table is using a language that they're learning.
pub spec fn practice_in(room: Room, half: Half, id: PersonId, time: Duration) -> Duration {
  table = room.tables.first_where(table => table.members.has(id)) else return 0s
  language = if half is :first { table.turns.first } else { table.turns.second }
  if is_learning(room, id, language) { time } else { 0s }
}

// They help while someone else there is practicing, if they speak the language or nobody there
// does.
pub spec fn help_in(room: Room, half: Half, id: PersonId, time: Duration) -> Duration {
  table = room.tables.first_where(table => table.members.has(id)) else return 0s
  language = if half is :first { table.turns.first } else { table.turns.second }
  has_learner = any other in table.members { other != id and is_learning(room, other, language) }
  has_speaker = any member in table.members { is_speaker(room, member, language) }
  if has_learner and (is_speaker(room, id, language) or not has_speaker) { time } else { 0s }
}

spec fn is_learning(room: Room, id: PersonId, language: Language) -> Bool {
  id < room.people.size and room.people[id].practices.has(language)
}

spec fn is_speaker(room: Room, id: PersonId, language: Language) -> Bool {
  id < room.people.size and room.people[id].speaks.has(language)
}
