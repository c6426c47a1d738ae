// The clock on the wall and the host's keys. The rest of the screen is tested in view_*.tests.
import ./fixtures { club, room_with }
import ./tally { Account }
import ./view_fixtures { Wall, escape, new_ana, new_ben, squeezed }

test "an empty room says how to begin" {
  var wall = Wall()
  expect wall.press(" ").contains("+ for someone new")
}

test "someone new is checked in, and their key then checks them out and in" {
  var wall = Wall()
  expect wall.press(new_ana).contains("With the host:  [a]Ana")
  expect wall.press("a").contains("Not here:  [a]Ana")
  expect wall.press("a").contains("With the host:  [a]Ana")
}

test "the first evening in README.md runs as shown" {
  screen = Wall("+Ana\rSpanish\rEnglish\r\r").press("+Ben\rEnglish\rSpanish\r\r ")
  expect screen.contains(
    each("Round 1 · 6:00", "Table 1", "ENGLISH then Spanish", "[a]Ana practices", "[b]Ben helps")
  )
}

test "a round of under four minutes shows the next tables for its last quarter" {
  (length, left) = each((2m, "0:30"), (3m, "0:45"), (4m, "1:00"))
  var wall = Wall(round_length: length)
  expect not wall.press(new_ana + new_ben + " >").contains("→")
  expect wall.press(">").contains(each("Round 1 · {left} FINISH UP", "Ana → 1"))
}

test "the first tables are shown before Space starts the clock" {
  var wall = Wall(new_ana + new_ben)
  expect wall.wait(5m).contains(each("WELCOME", "Table 1"))
  expect wall.press(" ").contains("Round 1 · 6:00")
  expect wall.wait(1m).contains("Round 1 · 5:00")
  _ = wall.press(" ")
  expect wall.wait(1m).contains("5:00 PAUSED")
  expect wall.press(" >").contains("SWITCH LANGUAGES")
}

test "an hour for which the program was frozen isn't counted, but 30 seconds are" {
  (frozen, left, counted) = each((1h, "5:45", 15s), (30s + 1ms, "5:45", 15s), (30s, "5:15", 45s))
  var wall = Wall(new_ana + new_ben + " ")
  _ = wall.wait(10s)
  _ = wall.freeze(frozen)
  expect wall.wait(5s).contains("Round 1 · {left} until languages switch")
  tally = wall.app.evening.tally
  expect tally.account(0) == Account { practiced: counted, practiced_tonight: counted }
  expect tally.account(1) == Account { helped: counted }
}

test "an evening goes as it would have without its long freezes, whatever is typed during them" (
  steps: List<(u8, u16, u8)>,
) {
  var frozen = Wall(new_ana + new_ben + " "), steady = Wall(new_ana + new_ben + " ")
  for (seconds, excess, choice) in steps.first_items(10) {
    keys = ["", " ", ">", "=", "b\r"][choice % 5]
    _ = frozen.wait(1s * seconds)
    frozen.session.advance(30s + 1ms + 100ms * excess)
    _ = frozen.press(keys)
    _ = steady.wait(1s * seconds)
    _ = steady.press(keys)
    expect frozen.app.evening == steady.app.evening
  }
}

test "someone at a table is checked out only after Enter" {
  var wall = Wall(new_ana + new_ben + " ")
  expect wall.press("aaa").contains("Is Ana leaving?")
  expect wall.press(escape).contains("Table 1")
  expect wall.press("a\r").contains("With the host:  [b]Ben")
}

fn no_practice_line(screen: Str) -> Text? {
  "{(try screen.lines().first_where(line => line.contains("No practice"))).trim_end()}"
}

test "from round 2, a line above those who aren't here names whoever is missing out" {
  var wall = Wall("+Di\rThai\r\r\rd ", club("Ana Lee Cy"))
  expect no_practice_line(wall.wait(12m - 1s)) is none
  lines = wall.wait(1s).lines().map(line => "{line.trim_end()}")
  expect lines.last_items(3)[..2] == ["No practice yet: Lee", "Not here:  [d]Di"]
  expect squeezed(wall.press("=")).contains(
    each("12 0 ahead 12 12 │ │ Cy", "12 0 ahead 12 12 │ │ [d] Di", "Spanish 0 12 owed 12 0 │")
  )
}

test "there's no such line for someone who practices nothing" {
  room = room_with(["Ana: Spanish > English", "Lee: English", "Cy: Polish > English"])
  var wall = Wall(" ", room)
  expect no_practice_line(wall.wait(12m)) is none
}

test "the line has as many names as fit, in the list's order, and counts the rest" {
  (names, expected) = each(
    ("liz,Bo,Émile", "Bo, Émile, liz"),
    ("Aaaaaaaaaa,Bbbbbbbbbb,Cccccccccc,Ddddddd", "Aaaaaaaaaa, Bbbbbbbbbb, Cccccccccc, Ddddddd"),
    ("Aaaaaaaaaa,Bbbbbbbbbb,Cccccccccc,Dddddddd", "Aaaaaaaaaa, Bbbbbbbbbb and 2 more"),
    ("一一一一一一一,三三三三三三三,二二二二二二二", "一一一一一一一, 三三三三三三三 and 1 more"),
    (
      "Ana María de la Cruz y Fernández de Soto,Bea,Bo",
      "Ana María de la Cruz y Fernánde… and 2 more",
    ),
  )
  var lines = names.split(',').map(name => "{name}: > > Spanish")
  lines.extend(["Y: Thai", "Z: > Thai"])
  var wall = Wall(" ", room_with(lines), (60, 20))
  screen = wall.wait(12m)
  expect no_practice_line(screen) == "No practice yet: {expected}"
  expect screen.contains("Table 1") and screen.contains("quit")
}

test "quitting is confirmed" {
  expect not Wall(escape + escape).session.has_quit()
  expect Wall(escape + "\r").session.has_quit()
}

test "any keys can be pressed on a screen of any size" (columns: u8, rows: u8, choices: List<u8>) {
  var wall = Wall(new_ana + new_ben + "+Cy\rspanish\r\r\r")
  wall.session.resize((Int(columns), rows / 4))
  for choice in choices.first_items(30) {
    events = wall.session.active_events()
    wall.session.send_event(events[choice % events.size])
    _ = wall.wait(1s * choice)
  }
}
