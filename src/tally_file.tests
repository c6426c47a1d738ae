import unicode
import ./evening { Evening }
import ./fixtures { Crowd, room_of }

fn restored(text: Str) -> (Room, Tally, Keys) { json.decode_saved<Saved>(text).restore() }

test "next week has the same people, keys, times and meetings" (crowd: Crowd, seconds: u8) {
  var evening = Evening(room_of(crowd), Tally {}, 1m), keys = Keys()
  for id in evening.room.present { keys.assign(id, evening.room, evening.tally) }
  evening.start_or_pause()
  evening.advance(1s * seconds + 1us)

  (room, tally, same_keys) = restored(Saved.of(evening.room, evening.tally, keys).to_json())
  expect room.people == evening.room.people and room.present.is_empty() and same_keys == keys
  expect tally.last_met == evening.tally.last_met and tally.rounds == evening.tally.rounds
  for id in 0..crowd.size {
    expect tally.account(id) == Account { ..evening.tally.account(id), practiced_tonight: 0s }
  }
}

fn expect_back_next_week(name: Str, speaks: Str, practices: Str, beginner_in: Str) {
  var room = Room(), tally = Tally { rounds: 1 }
  ana = room.register(Person("Ana", "Thai", ""))
  id = room.register(Person(name, speaks, practices, beginner_in)) catch _ { return }
  tally.record_meeting(ana, id, 1)
  (next_room, next_tally, _) = restored(Saved.of(room, tally, Keys()).to_json())
  expect next_room.people == room.people and next_tally.last_met == tally.last_met
}

test "whatever the form accepts is accepted from the file, unchanged" (
  name: Text,
  speaks: Text,
  practices: Text,
  beginner_in: Text,
) {
  expect_back_next_week(name, speaks, practices, each("", beginner_in))
}

test "that holds for every letter that has a case or an accent" {
  for code in 0..0x20000 {
    char = Char.of(u32(code)) else continue
    typed = "{char}"
    if unicode.upper(typed) == unicode.lower(typed) and unicode.nfd(typed) == typed { continue }
    expect_back_next_week("{char} {char}", "{char}", "{char}a{char} {char}\u{301}", "b{char}")
  }
}

test "someone can be added to the file or deleted from it by hand" {
  (room, tally, _) = restored(`{"people":[{"name":"Ana","speaks":["thai"],"last_met":{"Gone":4}}]}`)
  expect room.people[0].speaks == ["Thai"] and tally.last_met.is_empty()
}

test "a tally from before there were beginners opens with none, and loses nothing" {
  ana = `{"name":"Ana","key":"a","speaks":["Spanish"],"practices":["English"],`
    + `"practiced_seconds":360,"helped_seconds":120,"last_met":{"Ben":3}}`
  ben = `{"name":"Ben","key":"b","speaks":[],"practices":["Spanish"],`
    + `"practiced_seconds":120,"helped_seconds":0,"last_met":{}}`
  (room, tally, keys) = restored(`{"people":[` + ana + "," + ben + "]}")
  expect room.people == [Person("Ana", "Spanish", "English"), Person("Ben", "", "Spanish")]
  expect room.people.all(person => person.beginner_in.is_empty())
  expect tally.account(0) == Account { practiced: 6m, helped: 2m }
  expect tally.account(1) == Account { practiced: 2m }
  expect tally.last_meeting(0, 1) == 3 and keys.owners == Map.of_pairs([('a', 0), ('b', 1)])
}

test "a tally with a beginner in a language that they speak is refused, with their name" {
  expect restored(
    `{"people":[{"name":"Mei","speaks":["English"],"beginner_in":["english"]}]}`
  ) fails Unusable { reason: "Mei: English can be spoken or practiced, but not both." }
}

test "an entry that was saved with another keyboard's comma is split, and keeps its times" {
  mei = `{"name":"Mei","speaks":["中文，english"],"practices":["Spanish"],"helped_seconds":600}`
  (room, tally, _) = restored(`{"people":[` + mei + "]}")
  expect room.people[0].speaks == ["中文", "English"] and room.people[0].practices == ["Spanish"]
  expect tally.account(0) == Account { helped: 600s }
}

test "if that leaves details that the form would refuse, the file is refused, with their name" {
  (languages, problem) = each(
    (
      `"speaks":["中文，english"],"practices":["English"]`,
      "English can be spoken or practiced, but not both.",
    ),
    (`"speaks":["、"]`, "At least one language is needed."),
  )
  expect restored(`{"people":[{"name":"Mei",` + languages + "}]}") fails Unusable {
    reason: "Mei: {problem}",
  }
}

test "a file that breaks a rule is refused" {
  ana = `{"name":"Ana","key":"a","speaks":["Thai"]}`
  other = each(
    `{"name":"ana","speaks":["Thai"]}`,
    `{"name":"Ben"}`,
    `{"name":"Ben","speaks":["Thai"],"key":"a"}`,
    `{"name":"Ben","speaks":["Thai"],"key":"+"}`,
  )
  expect restored(`{"people":[` + ana + "," + other + "]}") fails Unusable { .. }
}

test "so is one with a negative time, or a field that the next save would lose" {
  field = each(`"helped_seconds":-1`, `"phone":"555"`)
  expect restored(`{"people":[{"name":"Ana","speaks":["Thai"],` + field + "}]}") fails json.Error {
    ..,
  }
}
