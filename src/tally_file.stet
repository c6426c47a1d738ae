// What's kept from one week to the next. The file goes by names and not by ids, so that the host
// can read it, or delete someone from it.
import io
import json { Json }
import time
import ./keys { Keys }
import ./person { Person }
import ./room { PersonId, Room }
import ./tally { Account, Tally }

data Entry {
  name: Text,
  key: Char? = none,
  speaks: List<Text> = [],
  practices: List<Text> = [],
  practiced_seconds: time.Seconds = 0s,
  helped_seconds: time.Seconds = 0s,
  // The last round at a table with each partner. A pair is listed under only one of the two.
  last_met: Map<Text, Size> = Map(),
} where practiced_seconds >= 0s and helped_seconds >= 0s, "a time can't be negative"

pub data Saved { people: List<Entry> }
pub Saved is Json { is_saved = true }

pub data Unusable { reason: Text }

pub fn Saved.of(room: Room, tally: Tally, keys: Keys) -> Saved {
  var people = List<Entry>()
  for id, details in room.people {
    people.push(Entry {
      name: details.name,
      key: keys.key_of(id),
      speaks: details.speaks,
      practices: details.practices,
      practiced_seconds: tally.account(id).practiced,
      helped_seconds: tally.account(id).helped,
    })
  }

  for (a, b), round in tally.last_met { people[a].last_met[room.people[b].name] = round }
  Saved { people }
}

// Nobody is present in the room that's returned. The file may have been edited, so everyone is
// checked as if the host had just typed them in.
pub fn Saved.restore(self) -> (Room, Tally, Keys) {
  var room = Room(), tally = Tally {}, keys = Keys()
  for entry in @people {
    id = register(edit room, entry)
    tally.accounts[id] = Account {
      practiced: entry.practiced_seconds,
      helped: entry.helped_seconds,
    }

    if entry.key is some(key) and not keys.reserve(key, id) {
      fail Unusable {
        reason: "{entry.name}: A key has to be a letter or a digit that nobody else has.",
      }
    }
  }

  ids = Map.of(room.by_name(), id => (@people[id].name, id))
  for id, entry in @people {
    for name, round in entry.last_met {
      // A partner who isn't found has been deleted from the file.
      if ids.get(name) is some(partner) { tally.record_meeting(id, partner, round) }
      tally.rounds = max(tally.rounds, round)
    }
  }

  (room, tally, keys)
}

fn register(edit room: Room, entry: Entry) -> PersonId {
  details = Person(entry.name, entry.speaks.join(","), entry.practices.join(",")) catch e {
    fail Unusable { reason: "{entry.name}: {e.message()}" }
  }

  room.register(details) catch e { fail Unusable { reason: "{entry.name}: {e.message}" } }
}

pub fn load(folder: Path) -> Saved {
  bytes = io.read("{folder}/tally.json") catch e {
    if e.reason is :missing { return Saved { people: [] } }
    fail Unusable { reason: "{e}" }
  }

  json.decode_saved<Saved>(bytes) catch e { fail Unusable { reason: "{e}" } }
}

pub fn Saved.to_json(self) -> Text { json.pretty(json.encode(self)) }

pub fn Saved.save(self, folder: Path) { io.save("{folder}/tally.json", @to_json()) }
