import ./fixtures { room_with }

const ana = "Ana: Spanish > English"
const ben = "Ben: English > Spanish"

// The languages for a round of 12 minutes, when the first people are owed these times.
fn turns_for(lines: [Text], owed: [Duration] = [], practiced_tonight: Duration = 6m) -> Text {
  room = room_with(lines)
  var tally = Tally {}
  for id, time in owed {
    tally.accounts[id] = Account { practiced: 2h, helped: 2h + time, practiced_tonight }
  }

  turns = choose_turns(guests(room, tally, room.present.keys()), 6m) else return "no match"
  "{turns.first}, {turns.second}"
}

test "an exchange switches, and whoever is owed more goes first" {
  expect turns_for([ana, ben], [5m, 0m]) == "English, Spanish"
  expect turns_for([ana, ben], [0m, 5m]) == "Spanish, English"
}

test "someone who is ahead gives a whole round to someone who is owed" {
  expect turns_for([ana, ben], [7m, -7m]) == "English, English"
  expect turns_for([ana, ben], [-7m, 7m]) == "Spanish, Spanish"
}

test "a debt isn't repaid if that would only reverse it" {
  expect turns_for([ana, ben], [6m, -7m]) == "English, Spanish"
  expect turns_for([ana, ben], [7m, -6m]) == "English, Spanish"
}

test "nobody gives up their half before they've had one tonight" {
  expect turns_for([ana, ben], [1h, -1h], practiced_tonight: 5m) == "English, Spanish"
}

test "a newcomer doesn't pay for other people's debts" {
  expect turns_for([ana, ben], [100h]) == "English, Spanish"
}

test "the helper's turn comes before the learner's second language" {
  expect turns_for(["Ben: English > Spanish, French", "Ana: Spanish, French > English"], [1h])
    == "Spanish, English"
}

test "with one language between them, it's used throughout" {
  expect turns_for([ana, "Vi: English"]) == "English, English"
  expect turns_for([ana, "Eun: Korean > English"]) == "English, English"
  expect turns_for([ana, ben, "Eun: Korean > English"]) == "English, English"
}

test "people match only on a language that all list and someone practices" {
  expect turns_for([ana, "Ken: Japanese > French"]) == "no match"
  expect turns_for([ben, "Vi: English > French"]) == "no match"
}

test "everyone's practice is worth something" (
  practiced: Duration,
  helped: Duration,
  tonight: Duration,
) {
  expect need(Account {
    practiced: practiced.abs(),
    helped: helped.abs(),
    practiced_tonight: tonight.abs(),
  }) > 0
}
