// The form, for adding someone or changing their details.
import ./fixtures { club }
import ./view_fixtures { Wall, backspace, escape, new_ana, new_ben, new_mei, squeezed }

test "typing in the form triggers no keys, and the clock and the tables carry on" {
  var wall = Wall(new_ana + new_ben + " +a b>")
  expect wall.wait(1m).contains(each("5:00 until", "Table 1", "a b>"))
  expect wall.app.evening.room.present.size == 2
}

test "a form that's filled in during a round leaves the table and the clock as they were" {
  var wall = Wall(new_ana + new_ben + " ")
  _ = wall.wait(each(1m, 7m, 11m + 30s))
  before = wall.app.evening
  (keys, outcome) = each(
    ("+Cy\renglish\rspanish\r\r", "With the host:  [c]Cy"),
    ("+Cy\rthai\r\r\r+Di\r\rthai\r\r", "Table 2"),
    ("=*bel\r, welsh\r, thai\r\r", "[a]Anabel"),
    ("=*bel\r\r\renglish\r", "[a]Anabel"),
    ("=*\rh\r\r\r", "Their table is using a language"),
  )
  expect wall.press(keys).contains(outcome)
  after = wall.app.evening
  expect after.room.tables[0] == before.room.tables[0]
  expect after.phase is :running and after.elapsed == before.elapsed
}

test "a form that's refused says why, and can be mended" {
  var wall = Wall(new_ana)
  expect wall.press(new_ana).contains("Someone has that name already")
  expect wall.press("\t B\r\r\r\r").contains("[n]Ana B")
  expect wall.press("+Cy\r\r\r\r").contains("At least one language")
  expect not wall.press(escape).contains("Cy")
}

test "a form with only spaces for a name stays open, and adds nobody" {
  var wall = Wall()
  expect squeezed(wall.press("+   \rThai\r\r\r")).contains(each("Speaks Thai", "A name is needed."))
  expect not wall.press(escape).contains("New person") and wall.app.evening.room.people.is_empty()
}

test "commas from other keyboards separate languages in both lines of the form" {
  var wall = Wall(new_ana)
  expect wall.press("+Mei\r中文，English\rSpanish، French、Thai\r\r").contains("Table 1")
  mei = wall.app.evening.room.people[1]
  expect mei.speaks == ["中文", "English"] and mei.practices == ["Spanish", "French", "Thai"]
  expect wall.press(" ").contains("ENGLISH then Spanish")
  expect wall.press("+Lu\r中文，English\rEnglish\r\r")
    .contains("English can be spoken or practiced, but not both.")
}

test "a beginner's language is on both lines of the form, and stays practiced without the mark" {
  var wall = Wall(new_mei)
  expect squeezed(wall.press("=*"))
    .contains(each("Practices French, Spanish │", "Beginner in Spanish │"))
  expect wall.press("\r\r\r" + backspace.repeat("Spanish".size) + "English\r")
    .contains("English can be spoken or practiced, but not both.")
  expect wall.app.evening.room.people[0].beginner_in == ["Spanish"]

  _ = wall.press(backspace.repeat("English".size) + "\r")
  mei = wall.app.evening.room.people[0]
  expect mei.practices == ["French", "Spanish"] and mei.beginner_in.is_empty()
}

test "a mark in the last minute turns the arrows to the host, and the wall says why the clock stops" {
  var wall = Wall(" ", club("Lee Liz"))
  expect wall.wait(11m + 30s).contains("Lee → 1")
  screen = wall.press("=*\r\r\rSpanish\r")
  expect ["Table 1", "0:30 FINISH UP", "Lee → host", "Liz → host"].all(
    text => screen.contains(text)
  )
  _ = wall.wait(30s)
  expect squeezed(wall.press(" "))
    .contains(each("WELCOME", "With the host: Lee Liz", "A beginner needs a speaker."))
  expect wall.press("=*\r\r\r" + backspace.repeat("Spanish".size) + "\r ").contains("Round 2")
}

test "a table that a change of details leaves with no learner stays, and its people chat" {
  var wall = Wall("+Ana\rEnglish\rSpanish\r\r+Ben\rSpanish\r\r\r ")
  expect wall.wait(1m).contains("Ana practices")
  before = wall.app.evening
  _ = wall.press("=*\r, Spanish\r" + backspace.repeat("Spanish".size) + "\r\r")
  expect wall.app.evening.room.people[0].speaks == ["English", "Spanish"]
  expect wall.wait(each(1m, 6m)).contains(each("SPANISH no switch", "Ana chats", "Ben chats"))
  expect wall.app.evening.room.tables == before.room.tables
  expect wall.app.evening.tally.accounts == before.tally.accounts
}

test "the smallest screen has room for the whole form, a refusal and the tables" {
  var wall = Wall(new_ana + new_ben + " ")
  wall.session.resize((60, 20))
  expect wall.press("+Mei\rThai\r\rThai\r")
    .contains(each("Table 1", "Name", "Beginner in", "but not both.", "Enter goes on", "cancel"))
}
