// How long each person has practiced and helped, and who has met whom.
import ./room { Half, PersonId, Room, Table }

// `practiced` and `helped` cover every evening, including this one.
pub data Account {
  practiced: Duration = 0s,
  helped: Duration = 0s,
  practiced_tonight: Duration = 0s,
}

// The practice that would make up for their help. It's negative for someone who is ahead.
pub fn Account.owed(self) -> Duration { @helped - @practiced }

pub data Tally {
  accounts: Map<PersonId, Account> = Map(),
  // How many rounds have begun, on all evenings.
  rounds: Size = 0,
  // The last round in which two people shared a table. The lower id comes first.
  last_met: Map<(PersonId, PersonId), Size> = Map(),
}

pub fn Tally.account(self, id: PersonId) -> Account { @accounts.get(id) else Account {} }

pub fn Tally.last_meeting(self, a: PersonId, b: PersonId) -> Size? {
  @last_met.get((min(a, b), max(a, b)))
}

// The last round in which someone was at a table, or 0 if they never have been.
pub fn Tally.last_round(self, id: PersonId) -> Size {
  var latest: Size = 0
  for (a, b), round in @last_met {
    if a == id or b == id { latest = max(latest, round) }
  }

  latest
}

pub fn Tally.record_meeting(edit self, a: PersonId, b: PersonId, round: Size) {
  @last_met[(min(a, b), max(a, b))] = round
}

// Counts a stretch of time for which the room was seated as it is now.
pub fn Tally.credit(edit self, room: Room, half: Half, time: Duration) {
  // Everyone at a table is credited with that time, once.
  claim every table in room.tables {
    every id in table.members {
      is_credited((old self).account(id), @account(id), time, role(room, table, half, id))
    }
  }

  // Nobody else gets any.
  claim every id: PersonId {
    room.table_of(id) is not none or @account(id) == (old self).account(id)
  }

  for id in room.present {
    invariant every other: PersonId {
      if room.table_of(other) is some(seat) and not _rest.has(other) {
        is_credited((old self).account(other), @account(other), time, role(room, seat, half, other))
      } else {
        @account(other) == (old self).account(other)
      }
    }

    table = room.table_of(id) else continue
    @accounts.get_or_insert(id, Account {}).add(time, role(room, table, half, id))
    for partner in table.members {
      if id < partner { @record_meeting(id, partner, @rounds) }
    }
  }
}

// Peers are learners with no speaker at their table. They help each other as they practice, so
// their time counts as both. Otherwise they would run up a debt that is owed to nobody.
type Role = learner | helper | peer

fn role(room: Room, table: Table, half: Half, id: PersonId) -> Role {
  language = table.turns.during(half)
  if not room.people[id].practices.has(language) { return :helper }
  if table.members.all(member => room.people[member].practices.has(language)) {
    :peer
  } else {
    :learner
  }
}

fn Account.add(edit self, time: Duration, taken: Role) {
  if taken is not :learner { @helped += time }
  if taken is not :helper {
    @practiced += time
    @practiced_tonight += time
  }
}

spec fn is_credited(before: Account, after: Account, time: Duration, taken: Role) -> Bool {
  match taken {
    :learner => after.practiced == before.practiced + time and after.helped == before.helped
    :helper => after.practiced == before.practiced and after.helped == before.helped + time
    :peer => after.practiced == before.practiced + time and after.helped == before.helped + time
  }
}
