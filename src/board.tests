import ./fixtures { Skills, club, exchange_room, person_with, room_of, room_with }
import ./room { Room }
import ./tally { Tally }

// `time` is how long the first round has run.
fn board_text(room: Room, time: Duration, size: (Int, Int) = (80, 16)) -> Text {
  var evening = Evening(room, Tally {}, 12m)
  evening.start_or_pause()
  evening.advance(time)
  drawn(evening, size)
}

fn drawn(evening: Evening, size: (Int, Int)) -> Text {
  var keys = Keys(), session = ui.Session.new(size)
  for id in evening.room.present { keys.assign(id, evening.room, evening.tally) }
  session.advance(evening.elapsed)
  session
    .render((edit provider) => with ui.View = edit provider { Board { evening, keys }.show() })
    .text()
}

fn pair_and_stranger() -> Room {
  room_with(["Ana: Spanish > English", "Ben: English > Spanish", "Ken: Japanese"])
}

test "a card has the language, the one to come, and who is practicing" {
  text = board_text(pair_and_stranger(), 1m)
  expect text.contains(
    each(
      "Table 1",
      "ENGLISH then Spanish",
      "[a]Ana practices",
      "[b]Ben helps",
      "With the host:  [k]Ken",
    )
  )
}

test "the language and the roles change at the switch" {
  text = board_text(pair_and_stranger(), 6m)
  expect text.contains(each("SPANISH", "Ana helps", "Ben practices")) and not text.contains("then")
}

test "a beginner's card says so, while the table is using that language" {
  room = club("Ben* Lee Ana")
  expect board_text(room, 1m).contains(each("Ana helps", "Ben beginner", "Lee practices"))
  expect board_text(room, 6m).contains(each("Ana practices", "Ben helps", "Lee helps"))
}

test "the word beside each name says what the tally is counting, whatever details are changed" (
  crowd: [Skills; 5],
  changes: List<(u8, Skills)>,
) {
  var evening = Evening(room_of(crowd), Tally {}, 12m)
  evening.start_or_pause()
  for (n, skills) in changes {
    evening.amend(n % 5, person_with("P{n % 5}", skills)) catch :language_in_use {}
  }

  evening.advance(each(0m, 6m))
  text = drawn(evening, (80, 16))
  before = evening.tally
  evening.advance(1s)
  for id in evening.room.tables.flat_map(table => table.members) {
    (was, now) = (before.account(id), evening.tally.account(id))
    language = (try evening.room.table_of(id)).turns.during(evening.half())
    word = if now.practiced > was.practiced {
      if evening.room.people[id].beginner_in.has(language) { "beginner" } else { "practices" }
    } else if now.helped > was.helped {
      "helps"
    } else {
      "chats"
    }

    expect text.contains("P{id} {word}")
  }
}

test "a table that doesn't switch says so" {
  expect board_text(room_with(["A: Thai", "B: > Thai"]), each(1m, 6m)).contains("THAI no switch")
}

test "the last minute shows where everyone goes next" {
  expect board_text(pair_and_stranger(), 11m).contains(each("Ana → 1", "Ben → 1", "Ken → host"))
}

test "every table is shown within a few pages, however full the room is" {
  size = each(12, 14, 30, 32, 70)
  columns = each(60, 80, 130)
  pages = [0s, 5s, 10s].map(time => board_text(exchange_room(size), time, (columns, 16))).join("\n")
  for id in 0..size { expect pages.contains("P{id} ") }
}
