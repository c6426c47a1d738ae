// Chooses the language for each half of a group's round, as turn_rules says that it must.
import ./guest_list { Guest, suitable_languages, suits }
import ./person { Language }
import ./room { Turns }
import ./scoring { benefit }
import ./turn_rules { has_turn, may_share, passes_turn, takes_turns }

// Returns none if no language suits the group. `half` is the length of half a round.
pub fn choose_turns(group: [Guest], half: Duration) -> Turns? {
  claim if result is some(turns) {
    suits(group, turns.first) and suits(group, turns.second)
  } else {
    every language: Language { not suits(group, language) }
  }

  claim if result is some(turns) { takes_turns(group, turns, half) }

  options = suitable_languages(group)
  if options.first_where(language => repays(group, language, half)) is some(language) {
    return Turns { first: language, second: language }
  }

  first = try options.max_by(language => benefit(group, language))
  second = other_language(group, options, first)
  prove benefit(group, second) <= benefit(group, first)
  proof needed_most_passes_turn(group, first, second)
  Turns { first, second }
}

// A trio's halves can be swapped, as they are at a table that opens late. If all who practice the
// first language practiced the second too, the second would be the one that's needed more.
proof fn needed_most_passes_turn(group: [Guest], first: Language, second: Language) {
  require passes_turn(group, first, second), benefit(group, second) <= benefit(group, first)
  claim group.size != 3 or passes_turn(group, second, first)
}

// The languages for the two who are left of a trio that had `turns`. They keep what still suits
// them, unless that would leave one without a turn. Returns none if neither language suits them.
pub fn adapt_turns(group: [Guest], turns: Turns, half: Duration) -> Turns? {
  proved require group.size == 2
  claim if suits(group, turns.first) { result is some(adapted) and adapted.first == turns.first }
  claim if result is some(adapted) {
    suits(group, adapted.first)
      and suits(group, adapted.second)
      and takes_turns(group, adapted, half)
  }

  Turns { first, second } = turns
  options = suitable_languages(group)
  if not options.has(first) {
    if not options.has(second) { return none }
    return Turns { first: other_language(group, options, second), second }
  }

  other = other_language(group, options, first)
  is_turn_missed = returns_favor(group, first, other)
    and not returns_favor(group, first, second)
    and not repays(group, first, half)
  Turns { first, second: if options.has(second) and not is_turn_missed { second } else { other } }
}

// If one half is in `taken`, the other goes to someone who helps in it, if they have a language.
fn other_language(group: [Guest], options: [Language], taken: Language) -> Language {
  proved require every language: Language { options.has(language) == suits(group, language) }
  proved require suits(group, taken)
  claim suits(group, result)
  claim passes_turn(group, taken, result)
  claim if group is [a, b] {
    has_turn(a, b, taken, result) and has_turn(b, a, taken, result)
  }

  favors = options.filter(language => returns_favor(group, taken, language))

  // Whatever either of a pair could practice with the other is one of the options.
  prove if group is [a, b] {
    every language in a.person.practices { not may_share(a, b, language) or options.has(language) }
  }

  prove if group is [a, b] {
    every language in b.person.practices { not may_share(b, a, language) or options.has(language) }
  }

  favors.max_by(language => benefit(group, language))
    else options.first_where(language => language != taken)
    else taken
}

// A whole round in this language would bring each of its learners and helpers closer to even.
// Anyone with nothing to practice here has no turn to lose, so their tally doesn't come into it.
fn repays(group: [Guest], language: Language, half: Duration) -> Bool {
  proved require suits(group, language)

  is_due = group.all(guest => {
    if guest.practices(language) { return guest.account.owed() > half }
    (guest.account.owed() < -half and guest.account.practiced_tonight >= half)
      or not has_turn_to_lose(guest, group)
  })

  is_due and group.any(guest => not guest.practices(language) and has_turn_to_lose(guest, group))
}

fn has_turn_to_lose(guest: Guest, group: [Guest]) -> Bool {
  guest.person.practices.any(wanted => suits(group, wanted))
}

fn returns_favor(group: [Guest], first: Language, second: Language) -> Bool {
  group.any(guest => guest.practices(second) and not guest.practices(first))
}
