// The rules on turns (6 and 9), as the claims state them. They're kept apart from fairness, which
// is proved to follow them, so that one slip can't change both.
import ./guest_list { Guest, suits }
import ./person { Language }
import ./room { PersonId, Room, Turns }
import ./tally { Tally }

// These people take turns as a pair or a trio should, going by the tally as it is.
pub spec fn is_fair(
  room: Room,
  tally: Tally,
  members: [PersonId],
  turns: Turns,
  half: Duration,
) -> Bool {
  room.knows(members)
    and takes_turns(
      members.map(id => Guest { id, person: room.people[id], account: tally.account(id) }),
      turns,
      half,
    )
}

pub spec fn takes_turns(group: [Guest], turns: Turns, half: Duration) -> Bool {
  match group {
    [a, b] => is_fair_to(a, b, turns, half) and is_fair_to(b, a, turns, half)
    [_, _, _] => is_fair_to_trio(group, turns, half)
    else => true
  }
}

// **Each gets a turn.** Someone who could practice with their partner goes without only if they're
// ahead by more than half a round, have had a turn tonight, and the partner is owed more than half.
spec fn is_fair_to(guest: Guest, partner: Guest, turns: Turns, half: Duration) -> Bool {
  is_ahead = guest.account.helped - guest.account.practiced < -half
  is_partner_owed = partner.account.helped - partner.account.practiced > half
  has_turn(guest, partner, turns.first, turns.second)
    or (is_ahead and is_partner_owed and guest.account.practiced_tonight >= half)
}

// The guest practices one of these two languages, or else none that they may use with the partner.
pub spec fn has_turn(guest: Guest, partner: Guest, one: Language, other: Language) -> Bool {
  wanted = guest.person.practices
  wanted.has(one)
    or wanted.has(other)
    or every language in wanted { not may_share(guest, partner, language) }
}

// The partner speaks a language that the guest is learning, or is learning it too while neither is
// a beginner.
pub spec fn may_share(guest: Guest, partner: Guest, language: Language) -> Bool {
  partner.person.speaks.has(language)
    or (partner.person.practices.has(language)
      and not partner.person.beginner_in.has(language)
      and not guest.person.beginner_in.has(language))
}

// **A trio takes turns.** If it switches, each half goes to someone who helps in the other. If it
// doesn't, someone who could practice there goes without only if they're ahead by more than half a
// round, have had a turn tonight, and each of its learners is owed more than half.
spec fn is_fair_to_trio(trio: [Guest], turns: Turns, half: Duration) -> Bool {
  Turns { first, second } = turns
  if first != second {
    return passes_turn(trio, first, second) and passes_turn(trio, second, first)
  }

  are_learners_owed = every guest in trio {
    not guest.person.practices.has(first) or guest.account.helped - guest.account.practiced > half
  }

  every guest in trio {
    is_ahead = guest.account.helped - guest.account.practiced < -half
    guest.person.practices.has(first)
      or not could_practice(guest, trio)
      or (is_ahead and are_learners_owed and guest.account.practiced_tonight >= half)
  }
}

// Someone who helps in `one` practices `other`, if any of them has something to practice here.
pub spec fn passes_turn(group: [Guest], one: Language, other: Language) -> Bool {
  (any guest in group {
    guest.person.practices.has(other) and not guest.person.practices.has(one)
  })
    or every guest in group {
      guest.person.practices.has(one) or not could_practice(guest, group)
    }
}

spec fn could_practice(guest: Guest, group: [Guest]) -> Bool {
  any language in guest.person.practices { suits(group, language) }
}
