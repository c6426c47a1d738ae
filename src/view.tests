// A Session runs the view with no terminal.
import ./evening { Evening }
import ./keys { Keys }
import ./room { Room }
import ./tally { Tally }

const escape = "\x1b"
const down = "\x1b[B"
const new_ana = "+Ana\rspanish\renglish\r"
const new_ben = "+Ben\renglish\rspanish\r"

type Wall { app: App, session: ui.Session }

fn Wall.new(keys: Str) -> Wall {
  var wall = Wall {
    app: App { evening: Evening(Room(), Tally {}, 12m), keys: Keys() },
    session: ui.Session.new((80, 24)),
  }

  _ = wall.press(keys)
  wall
}

// Returns the text on the screen afterward.
fn Wall.press(edit self, keys: Str) -> Text {
  @session.send_keys(keys, uses_alt: false)
  @session.render((edit provider) => with ui.View = edit provider { show(edit @app) }).text()
}

fn Wall.wait(edit self, time: Duration) -> Text {
  @session.advance(time)
  @press("")
}

test "an empty room says how to begin" {
  var wall = Wall("")
  expect wall.press(" ").contains("+ for someone new")
}

test "someone new is checked in, and their key then checks them out and in" {
  var wall = Wall("")
  expect wall.press(new_ana).contains("With the host:  [a]Ana")
  expect wall.press("a").contains("Not here:  [a]Ana")
  expect wall.press("a").contains("With the host:  [a]Ana")
}

test "the first tables are shown before Space starts the clock" {
  var wall = Wall(new_ana + new_ben)
  expect wall.wait(5m).contains(each("WELCOME", "Table 1"))
  expect wall.press(" ").contains("Round 1 · 6:00")
  expect wall.wait(1m).contains("Round 1 · 5:00")
  _ = wall.press(" ")
  expect wall.wait(1m).contains("5:00 PAUSED")
  expect wall.press(" >").contains("SWITCH LANGUAGES")
}

test "typing in the form triggers no keys, and the clock and the tables carry on" {
  var wall = Wall(new_ana + new_ben + " +a b>")
  expect wall.wait(1m).contains(each("5:00 until", "Table 1", "a b>"))
  expect wall.app.evening.room.present.size == 2
}

test "a form that's filled in during a round leaves the table and the clock as they were" {
  var wall = Wall(new_ana + new_ben + " ")
  _ = wall.wait(each(1m, 7m, 11m + 30s))
  before = wall.app.evening
  (keys, outcome) = each(
    ("+Cy\renglish\rspanish\r", "With the host:  [c]Cy"),
    ("+Cy\rthai\r\r+Di\r\rthai\r", "Table 2"),
    ("=*bel\r, welsh\r, thai\r", "[a]Anabel"),
    ("=*\rh\r\r", "Their table is using a language"),
  )
  expect wall.press(keys).contains(outcome)
  after = wall.app.evening
  expect after.room.tables[0] == before.room.tables[0]
  expect after.phase is :running and after.elapsed == before.elapsed
}

test "a form that's refused says why, and can be mended" {
  var wall = Wall(new_ana)
  expect wall.press(new_ana).contains("Someone has that name already")
  expect wall.press("\t B\r\r\r").contains("[n]Ana B")
  expect wall.press("+Cy\r\r\r").contains("At least one language")
  expect not wall.press(escape).contains("Cy")
}

test "someone at a table is checked out only after Enter" {
  var wall = Wall(new_ana + new_ben + " ")
  expect wall.press("aaa").contains("Is Ana leaving?")
  expect wall.press(escape).contains("Table 1")
  expect wall.press("a\r").contains("With the host:  [b]Ben")
}

test "the tally shows what each person is owed" {
  var wall = Wall(new_ana + new_ben + " =")
  text = wall.wait(8m).words().list().join(" ")
  expect text.contains("[a] Ana yes Spanish → English 6 2 ahead 4")
  expect text.contains("[b] Ben yes English → Spanish 2 6 owed 4")
}

test "someone can be checked out and have their details changed from the list" {
  var wall = Wall(new_ben + new_ana + "=" + down + "\r")
  expect wall.press("*").contains("Change details")
  expect wall.press("ny\r, welsh\r\r").contains("Not here:  [b]Benny")
  expect wall.app.evening.room.people[0].speaks == ["English", "Welsh"]
}

test "quitting is confirmed" {
  expect not Wall(escape + escape).session.has_quit()
  expect Wall(escape + "\r").session.has_quit()
}

test "any keys can be pressed on a screen of any size" (columns: u8, rows: u8, choices: List<u8>) {
  var wall = Wall(new_ana + new_ben + "+Cy\rspanish\r\r")
  wall.session.resize((Int(columns), rows / 4))
  for choice in choices.first_items(30) {
    events = wall.session.active_events()
    wall.session.send_event(events[choice % events.size])
    _ = wall.wait(1s * choice)
  }
}
