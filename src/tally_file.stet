// What's kept from one week to the next. The file goes by names and not by ids, so that the host
// can read it, or delete someone from it.
import io
import json { Json }
import time
import ./keys { Keys }
import ./person { Person }
import ./room { PersonId, Room }
import ./tally { Account, Tally }

data Entry {
  name: Text,
  key: Char? = none,
  speaks: List<Text> = [],
  practices: List<Text> = [],
  beginner_in: List<Text> = [],
  practiced_seconds: time.Seconds = 0s,
  helped_seconds: time.Seconds = 0s,
  // The last round at a table with each partner. A pair is listed under only one of the two.
  last_met: Map<Text, Size> = Map(),
} where practiced_seconds >= 0s and helped_seconds >= 0s, "a time can't be negative"

pub data Saved { people: List<Entry> }
pub Saved is Json { is_saved = true }

pub data Unusable { reason: Text }

// Only a damaged file gets this far. It's thousands of years of the shortest rounds.
const max_round = 1 << 32

// **The tally comes back as it was saved.** If the file is accepted, it has as many people, in the
// same order, each with the same practice and help.
// - That it's accepted, and that names, languages, marks, keys and meetings come back, are only
//   tested.
pub proof fn comes_back(room: Room, tally: Tally, keys: Keys) {
  claim if Saved.of(room, tally, keys) returns saved
      and saved.to_json() returns text
      and from_json(text) returns read_back
      and read_back.restore() returns (next_room, next_tally, _) {
    next_room.people.size == room.people.size and every id in 0..room.people.size {
      next_tally.account(id) == Account { ..tally.account(id), practiced_tonight: 0s }
    }
  }
}

pub fn Saved.of(room: Room, tally: Tally, keys: Keys) -> Saved {
  claim result.people.size == room.people.size
  claim every id, entry in result.people {
    entry.name == room.people[id].name
      and entry.practiced_seconds == tally.account(id).practiced
      and entry.helped_seconds == tally.account(id).helped
  }

  var people = List<Entry>()
  for id, details in room.people {
    people.push(Entry {
      name: details.name,
      key: keys.key_of(id),
      speaks: details.speaks,
      practices: details.practices,
      beginner_in: details.beginner_in,
      practiced_seconds: tally.account(id).practiced,
      helped_seconds: tally.account(id).helped,
    })
  }

  for (a, b), round in tally.last_met { people[a].last_met[room.people[b].name] = round }
  Saved { people }
}

// Nobody is present in the room that's returned. The file may have been edited, so everyone is
// checked as if the host had just typed them in.
pub fn Saved.restore(self) -> (Room, Tally, Keys) {
  claim if succeeds {
    result.0.people.size == @people.size and every id, entry in @people {
      result.1.account(id)
        == Account { practiced: entry.practiced_seconds, helped: entry.helped_seconds }
    }
  }

  // The rounds can be counted on from here for ages, and no meeting is in one that's still to come.
  claim if succeeds {
    result.1.rounds < 1 << 55 and every _, round in result.1.last_met { round <= result.1.rounds }
  }

  var room = Room(), tally = Tally {}, keys = Keys()
  for entry in @people {
    id = register(edit room, entry)
    tally.accounts[id] = Account {
      practiced: entry.practiced_seconds,
      helped: entry.helped_seconds,
    }

    if entry.key is some(key) and not keys.reserve(key, id) {
      fail Unusable {
        reason: "{entry.name}: A key has to be a letter or a digit that nobody else has.",
      }
    }
  }

  ids = Map.of(room.by_name(), id => (@people[id].name, id))
  for id, entry in @people {
    for name, round in entry.last_met {
      if round > max_round {
        fail Unusable { reason: "{entry.name}: A round's number is too large." }
      }

      // A partner who isn't found has been deleted from the file.
      if ids.get(name) is some(partner) { tally.record_meeting(id, partner, round) }
      tally.rounds = max(tally.rounds, round)
    }
  }

  (room, tally, keys)
}

fn register(edit room: Room, entry: Entry) -> PersonId {
  claim if succeeds {
    result == old room.people.size and room.people.size == result + 1
  }

  details = Person(
    entry.name,
    entry.speaks.join(","),
    entry.practices.join(","),
    entry.beginner_in.join(","),
  ) catch e {
    fail Unusable { reason: "{entry.name}: {e.message()}" }
  }

  room.register(details) catch e { fail Unusable { reason: "{entry.name}: {e.message}" } }
}

pub fn load(folder: Path) -> Saved {
  // The tally only starts afresh if there's no file.
  claim if succeeds {
    (io.read failed io.Error { reason: :missing, .. } and result.people.is_empty())
      or any io.read(_, _) returned bytes { result == from_json(bytes) }
  }

  bytes = io.read("{folder}/tally.json") catch e {
    if e.reason is :missing { return Saved { people: [] } }
    fail Unusable { reason: "{e}" }
  }

  from_json(bytes)
}

fn from_json(bytes: [u8]) -> Saved {
  claim every saved: Saved {
    if is_json_of(bytes, saved) { succeeds and result == saved }
  }

  json.decode_saved<Saved>(bytes) catch e { fail Unusable { reason: "{e}" } }
}

pub fn Saved.to_json(self) -> Text {
  claim is_json_of(result, self)

  json.pretty(json.encode(self))
}

spec fn is_json_of(bytes: [u8], saved: Saved) -> Bool {
  is_utf8(bytes) and json.means_as_saved(bytes, saved)
}

pub fn Saved.save(self, folder: Path) {
  claim if succeeds {
    any io.save(_, bytes, is_durable) returned _ { bytes == @to_json() and is_durable }
  }

  io.save("{folder}/tally.json", @to_json())
}
