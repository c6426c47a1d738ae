// Varies a table's languages from round to round, without changing whose turn it is.
import ./guest_list { Guest, suitable_languages, suits }
import ./person { Language }
import ./room { Turns }
import ./tally { Tally }
import ./turn_rules { takes_turns }

// Where other languages would serve just the same learners, uses the one that they've practiced
// least tonight. Who practices in each half stays as it is, and so does any language that's `kept`.
pub fn with_variety(group: [Guest], tally: Tally, turns: Turns, kept: [Language] = []) -> Turns {
  proved require suits(group, turns.first) and suits(group, turns.second)
  claim can_stand_in(group, result.first, turns.first)
    and can_stand_in(group, result.second, turns.second)
    and (result.first == result.second) == (turns.first == turns.second)
  claim if kept.has(turns.first) { result.first == turns.first }

  // Turns are as fair in any languages that have the same learners.
  claim every half: Duration {
    if takes_turns(group, turns, half) { takes_turns(group, result, half) }
  }

  options = suitable_languages(group).filter(language => not kept.has(language))
  first = least_practiced(group, tally, turns.first, options)
  if turns.second == turns.first { return Turns { first, second: first } }

  // If the first half has taken the second's language, the two trade places.
  usual = if first == turns.second { turns.first } else { turns.second }
  others = options.filter(language => language != first)
  Turns { first, second: least_practiced(group, tally, usual, others) }
}

// Of `usual` and the options that have just its learners, the one that they've had least of. It's
// `usual` if that's not an option itself, or in a tie.
fn least_practiced(group: [Guest], tally: Tally, usual: Language, options: [Language]) -> Language {
  proved require suits(group, usual)
  proved require every language in options { suits(group, language) }
  claim can_stand_in(group, result, usual)
  claim result == usual or (options.has(result) and options.has(usual))

  if not options.has(usual) { return usual }
  var best = usual
  for language in options {
    has_same_learners = group.all(guest => guest.practices(language) == guest.practices(usual))
    if has_same_learners and time_in(group, tally, language) < time_in(group, tally, best) {
      best = language
    }
  }

  best
}

// How long those who are learning this language have practiced it tonight, added together.
fn time_in(group: [Guest], tally: Tally, language: Language) -> Duration {
  var total = 0s
  for guest in group {
    if guest.practices(language) { total += tally.practiced_in(guest.id, language) }
  }

  total
}

// These people may use `one`, and just the same ones practice it as practice `other`.
spec fn can_stand_in(group: [Guest], one: Language, other: Language) -> Bool {
  suits(group, one) and every guest in group {
    guest.person.practices.has(one) == guest.person.practices.has(other)
  }
}
