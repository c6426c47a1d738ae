import ./fixtures { room_with }
import ./tally { Account, Tally }

const ana = "Ana: Spanish > English"
const ben = "Ben: English > Spanish"

// The languages for a round of 12 minutes, when the first people are owed these times.
fn turns_for(lines: [Text], owed: [Duration] = [], practiced_tonight: Duration = 6m) -> Text {
  room = room_with(lines)
  var tally = Tally {}
  for id, time in owed {
    tally.accounts[id] = Account { practiced: 2h, helped: 2h + time, practiced_tonight }
  }

  turns = choose_turns(guest_list.of(room, tally, room.present.keys()), 6m) else return "no match"
  "{turns.first}, {turns.second}"
}

test "an exchange switches, and whoever is owed more goes first" {
  expect turns_for([ana, ben], [5m, 0m]) == "English, Spanish"
  expect turns_for([ana, ben], [0m, 5m]) == "Spanish, English"
}

test "someone who is ahead gives a whole round to someone who is owed" {
  expect turns_for([ana, ben], [7m, -7m]) == "English, English"
  expect turns_for([ana, ben], [-7m, 7m]) == "Spanish, Spanish"
}

test "a debt isn't repaid if that would only reverse it" {
  expect turns_for([ana, ben], [6m, -7m]) == "English, Spanish"
  expect turns_for([ana, ben], [7m, -6m]) == "English, Spanish"
}

test "nobody gives up their half before they've had one tonight" {
  expect turns_for([ana, ben], [1h, -1h], practiced_tonight: 5m) == "English, Spanish"
}

test "a newcomer doesn't pay for other people's debts" {
  expect turns_for([ana, ben], [100h]) == "English, Spanish"
}

test "a third who has nothing to practice at the table makes no difference to its languages" (
  minutes: [i8; 3],
) {
  owed = minutes.map(count => 1m * (count / 4))
  tonight = each(0m, 6m)
  third = each("Vi: English, Spanish", "Vi: English, Spanish > Korean")
  expect turns_for([ana, ben, third], owed, tonight) == turns_for([ana, ben], owed[..2], tonight)
}

test "the helper's turn comes before the learner's second language" {
  expect turns_for(["Ben: English > Spanish, French", "Ana: Spanish, French > English"], [1h])
    == "Spanish, English"
}

test "with one language between them, it's used throughout" {
  expect turns_for([ana, "Vi: English"]) == "English, English"
  expect turns_for([ana, "Eun: Korean > English"]) == "English, English"
  expect turns_for([ana, ben, "Eun: Korean > English"]) == "English, English"
}

test "people match only on a language that all list and someone practices" {
  expect turns_for([ana, "Ken: Japanese > French"]) == "no match"
  expect turns_for([ben, "Vi: English > French"]) == "no match"
}

test "a beginner's language needs a speaker, and another learner isn't enough" {
  bo = "Bo: English > > Spanish"
  learner = each(ben, "Bea: English > > Spanish")
  expect turns_for([bo, learner]) == "no match"
  expect turns_for([bo, learner, "Liz: > Spanish"]) == "no match"
  expect turns_for([bo, learner, ana]) == "Spanish, English"
}

test "a beginner in one language is like anyone else in another" {
  expect turns_for(["Bo: > French > Spanish", "Lee: > Spanish, French"]) == "French, French"
}

// What becomes of a trio's languages when these two are left, and the first is owed this by the
// other.
fn adapted(lines: [Text], first: Language, second: Language, owed: Duration = 0s) -> Text {
  room = room_with(lines)
  var tally = Tally {}
  tally.accounts[0] = Account { helped: owed }
  tally.accounts[1] = Account { practiced: owed, practiced_tonight: 6m }
  turns = adapt_turns(guest_list.of(room, tally, [0, 1]), Turns { first, second }, 6m)
    else return "neither"
  "{turns.first}, {turns.second}"
}

test "two who are left of a trio keep its languages, as far as that gives each a turn" {
  pair: List<Text> = [
    "Ana: Spanish, Thai, Urdu > English, Zulu",
    "Ben: English, Thai, Zulu > Spanish, Urdu",
  ]
  expect adapted(pair, "Zulu", "Urdu") == "Zulu, Urdu"
  expect adapted(pair, "Zulu", each("Zulu", "English", "Thai")) == "Zulu, Spanish"
  expect adapted(pair, "Thai", "Zulu") == "Spanish, Zulu"
  expect adapted(pair, "Thai", "Thai") == "neither"
  expect adapted(pair, "Zulu", "Zulu", owed: 7m) == "Zulu, Zulu"
}
