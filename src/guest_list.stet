// A pair or a trio with each person's details and tally, and the languages that it may use.
import ./person { Language, Person }
import ./room { PersonId, Room }
import ./tally { Account, Tally }

pub data Guest { id: PersonId, person: read Person, account: Account }

pub fn of(room: Room, tally: Tally, members: [PersonId]) -> List<Guest> {
  proved require room.knows(members)
  claim every language: Language { suits(result, language) == room.can_use(members, language) }
  claim identical(result, members.map(id => Guest {
    id,
    person: room.people[id],
    account: tally.account(id),
  }))

  members.map(id => Guest { id, person: room.people[id], account: tally.account(id) })
}

pub fn Guest.practices(self, language: Language) -> Bool { @person.practices.has(language) }

// A group can use a language if all of them list it and at least one is practicing it. If any is a
// beginner in it, one of them has to speak it.
pub fn suits(group: [Guest], language: Language) -> Bool {
  group.all(guest => guest.person.lists(language))
    and group.any(guest => guest.practices(language))
    and (group.any(guest => guest.person.speaks.has(language))
      or not group.any(guest => guest.person.beginner_in.has(language)))
}

pub fn suitable_languages(group: [Guest]) -> List<Language> {
  claim every language: Language { result.has(language) == suits(group, language) }

  anyone = group.first() else return []
  anyone.person.languages().filter(language => suits(group, language))
}
