// The key that checks each person in and out. It stays theirs from week to week.
import ./room { PersonId, Room }
import ./tally { Tally }

// These are handed out in this order. The program's own commands use none of them.
const all_keys = "abcdefghijklmnopqrstuvwxyz1234567890ABCDEFGHIJKLMNOPQRSTUVWXYZ"

pub type Keys { pub readonly owners: Map<Char, PersonId> = Map() }

pub fn Keys.new() -> Keys { Keys {} }

pub fn Keys.key_of(self, id: PersonId) -> Char? {
  for key, owner in @owners {
    if owner == id { return key }
  }

  none
}

// Returns false if the key is someone else's, or isn't one that a person can have.
pub fn Keys.reserve(edit self, key: Char, id: PersonId) -> Bool {
  if @owners.has(key) or not all_keys.chars.has(key) { return false }
  @owners[key] = id
  true
}

// Gives someone a key if they have none, from their name if it can. Once the keys have run out,
// they get that of whoever has been away the longest.
pub fn Keys.assign(edit self, id: PersonId, room: Room, tally: Tally) {
  if @key_of(id) is not none { return }
  choices = room.people[id].name.lower_ascii() + all_keys
  for key in choices.chars {
    if @reserve(key, id) { return }
  }

  spare = @owners.entry_list().filter(entry => not room.present.has(entry.value))
  if spare.min_by(entry => tally.last_round(entry.value)) is some(entry) { @owners[entry.key] = id }
}
