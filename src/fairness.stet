// Which languages a group should use, and how much good that would do them.
import ./person { Language, Person }
import ./room { PersonId, Room, Turns }
import ./tally { Account, Tally }

pub data Guest { id: PersonId, person: read Person, account: Account }

pub fn guests(room: Room, tally: Tally, members: [PersonId]) -> List<Guest> {
  proved require room.knows(members)
  claim every language: Language { suits(result, language) == room.can_use(members, language) }
  claim every turns: Turns {
    every half: Duration {
      takes_turns(result, turns, half) == is_fair(room, tally, members, turns, half)
    }
  }

  members.map(id => Guest { id, person: room.people[id], account: tally.account(id) })
}

pub fn Guest.practices(self, language: Language) -> Bool { @person.practices.has(language) }

// A group can use a language if all of them list it and at least one is practicing it. If any is a
// beginner in it, one of them has to speak it.
pub fn suits(group: [Guest], language: Language) -> Bool {
  group.all(guest => guest.person.lists(language))
    and group.any(guest => guest.practices(language))
    and (group.any(guest => guest.person.speaks.has(language))
      or not group.any(guest => guest.person.beginner_in.has(language)))
}

pub fn suitable_languages(group: [Guest]) -> List<Language> {
  claim every language: Language { result.has(language) == suits(group, language) }

  anyone = group.first() else return []
  anyone.person.languages().filter(language => suits(group, language))
}

// Returns none if no language suits the group. `half` is the length of half a round.
pub fn choose_turns(group: [Guest], half: Duration) -> Turns? {
  claim if result is some(turns) {
    suits(group, turns.first) and suits(group, turns.second)
  } else {
    every language: Language { not suits(group, language) }
  }

  claim if result is some(turns) { takes_turns(group, turns, half) }

  options = suitable_languages(group)
  if options.first_where(language => repays(group, language, half)) is some(language) {
    return Turns { first: language, second: language }
  }

  first = try options.max_by(language => benefit(group, language))
  second = other_language(group, options, first)
  prove benefit(group, second) <= benefit(group, first)
  proof needed_most_passes_turn(group, first, second)
  Turns { first, second }
}

// A trio's halves can be swapped, as they are at a table that opens late. If all who practice the
// first language practiced the second too, the second would be the one that's needed more.
proof fn needed_most_passes_turn(group: [Guest], first: Language, second: Language) {
  require passes_turn(group, first, second), benefit(group, second) <= benefit(group, first)
  claim group.size != 3 or passes_turn(group, second, first)
}

// The languages for the two who are left of a trio that had `turns`. They keep what still suits
// them, unless that would leave one without a turn. Returns none if neither language suits them.
pub fn adapt_turns(group: [Guest], turns: Turns, half: Duration) -> Turns? {
  proved require group.size == 2
  claim if suits(group, turns.first) { result is some(adapted) and adapted.first == turns.first }
  claim if result is some(adapted) {
    suits(group, adapted.first)
      and suits(group, adapted.second)
      and takes_turns(group, adapted, half)
  }

  Turns { first, second } = turns
  options = suitable_languages(group)
  if not options.has(first) {
    if not options.has(second) { return none }
    return Turns { first: other_language(group, options, second), second }
  }

  other = other_language(group, options, first)
  is_turn_missed = returns_favor(group, first, other)
    and not returns_favor(group, first, second)
    and not repays(group, first, half)
  Turns { first, second: if options.has(second) and not is_turn_missed { second } else { other } }
}

// If one half is in `taken`, the other goes to someone who helps in it, if they have a language.
fn other_language(group: [Guest], options: [Language], taken: Language) -> Language {
  proved require every language: Language { options.has(language) == suits(group, language) }
  proved require suits(group, taken)
  claim suits(group, result)
  claim passes_turn(group, taken, result)
  claim if group is [a, b] {
    has_turn(a, b, taken, result) and has_turn(b, a, taken, result)
  }

  favors = options.filter(language => returns_favor(group, taken, language))

  // Whatever either of a pair could practice with the other is one of the options.
  prove if group is [a, b] {
    every language in a.person.practices { not may_share(a, b, language) or options.has(language) }
  }

  prove if group is [a, b] {
    every language in b.person.practices { not may_share(b, a, language) or options.has(language) }
  }

  favors.max_by(language => benefit(group, language))
    else options.first_where(language => language != taken)
    else taken
}

// These people take turns as a pair or a trio should, going by the tally as it is.
pub spec fn is_fair(
  room: Room,
  tally: Tally,
  members: [PersonId],
  turns: Turns,
  half: Duration,
) -> Bool {
  room.knows(members)
    and takes_turns(
      members.map(id => Guest { id, person: room.people[id], account: tally.account(id) }),
      turns,
      half,
    )
}

pub spec fn takes_turns(group: [Guest], turns: Turns, half: Duration) -> Bool {
  match group {
    [a, b] => is_fair_to(a, b, turns, half) and is_fair_to(b, a, turns, half)
    [_, _, _] => is_fair_to_trio(group, turns, half)
    else => true
  }
}

// **Each gets a turn.** Someone who could practice with their partner goes without only if they're
// ahead by more than half a round, have had a turn tonight, and the partner is owed more than half.
spec fn is_fair_to(guest: Guest, partner: Guest, turns: Turns, half: Duration) -> Bool {
  is_ahead = guest.account.helped - guest.account.practiced < -half
  is_partner_owed = partner.account.helped - partner.account.practiced > half
  has_turn(guest, partner, turns.first, turns.second)
    or (is_ahead and is_partner_owed and guest.account.practiced_tonight >= half)
}

// The guest practices one of these two languages, or else none that they may use with the partner.
spec fn has_turn(guest: Guest, partner: Guest, one: Language, other: Language) -> Bool {
  wanted = guest.person.practices
  wanted.has(one)
    or wanted.has(other)
    or every language in wanted { not may_share(guest, partner, language) }
}

// The partner speaks a language that the guest is learning, or is learning it too while neither is
// a beginner.
spec fn may_share(guest: Guest, partner: Guest, language: Language) -> Bool {
  partner.person.speaks.has(language)
    or (partner.person.practices.has(language)
      and not partner.person.beginner_in.has(language)
      and not guest.person.beginner_in.has(language))
}

// **A trio takes turns.** If it switches, each half goes to someone who helps in the other. If it
// doesn't, someone who could practice there goes without only if they're ahead by more than half a
// round, have had a turn tonight, and each of its learners is owed more than half.
spec fn is_fair_to_trio(trio: [Guest], turns: Turns, half: Duration) -> Bool {
  Turns { first, second } = turns
  if first != second {
    return passes_turn(trio, first, second) and passes_turn(trio, second, first)
  }

  are_learners_owed = every guest in trio {
    not guest.person.practices.has(first) or guest.account.helped - guest.account.practiced > half
  }

  every guest in trio {
    is_ahead = guest.account.helped - guest.account.practiced < -half
    guest.person.practices.has(first)
      or not could_practice(guest, trio)
      or (is_ahead and are_learners_owed and guest.account.practiced_tonight >= half)
  }
}

// Someone who helps in `one` practices `other`, if any of them has something to practice here.
spec fn passes_turn(group: [Guest], one: Language, other: Language) -> Bool {
  (any guest in group {
    guest.person.practices.has(other) and not guest.person.practices.has(one)
  })
    or every guest in group {
      guest.person.practices.has(one) or not could_practice(guest, group)
    }
}

spec fn could_practice(guest: Guest, group: [Guest]) -> Bool {
  any language in guest.person.practices { suits(group, language) }
}

// A whole round in this language would bring each of its learners and helpers closer to even.
// Anyone with nothing to practice here has no turn to lose, so their tally doesn't come into it.
fn repays(group: [Guest], language: Language, half: Duration) -> Bool {
  sharing = group.filter(guest => guest.person.practices.any(wanted => suits(group, wanted)))
  has_helper(sharing, language) and sharing.all(guest => {
    if guest.practices(language) {
      guest.account.owed() > half
    } else {
      guest.account.owed() < -half and guest.account.practiced_tonight >= half
    }
  })
}

fn returns_favor(group: [Guest], first: Language, second: Language) -> Bool {
  group.any(guest => guest.practices(second) and not guest.practices(first))
}

fn has_helper(group: [Guest], language: Language) -> Bool {
  group.any(guest => not guest.practices(language))
}

// The good that a round does, in points. A pair's exchange comes to a few thousand.
pub fn worth(group: [Guest], turns: Turns) -> Int {
  proved require 2 <= group.size <= 3
  claim 0 <= result <= 27_000

  first = benefit(group, turns.first)

  // More of the same counts for less than a switch, and in a trio each gets less of the talking.
  second = if turns.second == turns.first { first * 3 / 4 } else { benefit(group, turns.second) }
  total = first + second + group.sum(guest => early_practice_bonus(guest, turns))
  total * 2 / group.size
}

// Any practice, even with another learner, counts for a lot until someone has had some tonight.
// Without this, a person whose languages are in demand can spend a whole evening helping.
fn early_practice_bonus(guest: Guest, turns: Turns) -> Int {
  claim 0 <= result <= 3000

  if not guest.practices(turns.first) and not guest.practices(turns.second) { return 0 }
  1500 - taper(guest.account.practiced_tonight, 1500, 6m)
}

// Learners get less from each other than one of them would from a speaker.
fn benefit(group: [Guest], language: Language) -> Int {
  claim 0 <= result <= 3000 * group.size

  total = group.sum(guest => if guest.practices(language) { need(guest.account) } else { 0 })
  if has_helper(group, language) { total } else { total / 3 }
}

// What half a round of practice is worth to someone. It's always positive.
pub fn need(account: Account) -> Int {
  claim 0 < result < 3000

  1300
    + taper(account.owed(), 600, 30m)
    - taper(account.practiced_tonight, 550, 10m)
    - taper(account.practiced, 100, 1h)
}

// Grows with `time` toward `limit`, so that years of history can't outweigh everything else.
fn taper(time: Duration, limit: Int, halfway: Duration) -> Int {
  proved require 0 <= limit <= 1500 and halfway >= 1s
  claim -limit <= result <= limit

  limit * time.seconds() / (time.abs() + halfway).seconds()
}
