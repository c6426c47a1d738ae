// The host's request, as it's made in the list and shown on the wall.
import ./fixtures { club, room_with }
import ./tally { Account, Tally }
import ./view_fixtures { Wall, above_desk, down, escape, full_room, place_on_screen, squeezed }

// Ana and Ben start round 1, and Al and Bo then arrive and open table 2.
fn two_pairs() -> Wall {
  var wall = Wall(room: club("Ana Al Ben Bo"), has_keys: true)
  _ = wall.toggle("Al Bo")
  _ = wall.press(" ")
  _ = wall.toggle("Al Bo")
  wall
}

test "a request before the clock starts is shown at once, and used up by round 1" {
  var wall = Wall(room: club("Ana Al Ben Bo"), has_keys: true)
  expect wall.pick("Bo").contains(each("Picked first: Bo", "& pair up"))
  expect not wall.pick("Ben").contains("Picked")
  screen = wall.press("=")
  expect screen.contains("Next round: Bo with Ben") and wall.seating() == "Al Ana, Ben Bo"
  expect place_on_screen(screen, "]Ben") == place_on_screen(screen, "]Bo")
  tables = wall.app.evening.places().tables
  for table in tables {
    language = if table.members.has(wall.id_of("Bo")) { "Spanish" } else { "English" }
    expect table.turns.first == language and table.turns.second == language
  }

  expect not wall.press(" ").contains("Next round") and wall.app.evening.room.tables == tables
}

test "two who have just met stay together for one more round" {
  var wall = two_pairs()
  _ = wall.wait(2m)
  expect wall.pick("Ana Ben").contains("Next round: Ana with Ben")
  expect not wall.wait(10m).contains("Next round")
  expect wall.app.evening.round == 2 and wall.seating() == "Al Bo, Ana Ben"
  _ = wall.wait(12m)
  expect wall.app.evening.round == 3 and wall.seating() == "Al Ben, Ana Bo"
}

test "a third joins the two, and someone who isn't here is refused until the next key" {
  var wall = Wall(room: club("Ana Al Ben Bo"), has_keys: true)
  _ = wall.toggle("Al")
  _ = wall.pick("Ana Ben")
  refusal = "That request was refused because Al isn't here."
  _ = wall.pick(each("Al", "Al Al", "Bo Al"))
  expect wall.wait(1m).contains(refusal)
  screen = wall.press(each(down, "=", "?"))
  expect not screen.contains("refused") and screen.contains("Next round: Ana with Ben")
  _ = wall.press(if wall.app.desk is :idle { " " } else { "= " })
  expect wall.app.evening.round == 1 and wall.seating() == "Ana Ben Bo"
}

test "a new request replaces the last, closing the list forgets a pick, and two on one cancel" {
  var wall = two_pairs()
  _ = wall.wait(2m)
  replaced = wall.pick("Ana Ben Al Ben")
  expect replaced.contains("Next round: Al with Ben") and replaced.count("Next round") == 1
  _ = wall.pick("Bo")
  reopened = wall.press(each("=", escape) + "=")
  expect reopened.contains("Next round: Al with Ben") and not reopened.contains("Picked")
  expect wall.pick("Bo").contains("Next round: Al with Ben")
  expect not wall.pick("Bo").contains(each("Next round", "Picked"))
  _ = wall.wait(10m)
  expect wall.app.evening.round == 2 and wall.seating() == "Al Ben, Ana Bo"
}

test "leaving the list for the form or to confirm a check-out forgets a pick" {
  var wall = Wall(" ", club("Ana Ben Al Bo"), has_keys: true)
  expect wall.pick("Ana").contains("Picked first: Ana")
  _ = wall.press(each("+", "*", "b"))
  _ = wall.press(escape)
  expect wall.press("=").contains("Tally, in minutes") and not wall.press("").contains("Picked")
  screen = wall.pick("Ben")
  expect screen.contains("Picked first: Ben") and not screen.contains("Next round")
}

test "a request is refused if the first pick has checked out by the second" {
  var wall = Wall(room: club("Ana Al Ben Bo"), has_keys: true)
  _ = wall.pick("Ana")
  _ = wall.toggle("Ana")
  expect wall.pick("Ben").contains("refused because Ana isn't here.")
}

test "each rule that a request gives way to is given as the reason" {
  (names, pair, reason) = each(
    ("Ana Ben* Lee Liz", "Ana Lee", "the room would have fewer tables"),
    ("Lee Liz Ben*", "Ben Lee", "a beginner needs a speaker"),
    ("Ana Ben* Bo* Bea* Bill*", "Ana Ben", "waited last round and is due a seat"),
  )
  var tally = Tally {}
  tally.accounts[1] = Account { helped: 1h }
  var wall = Wall(" ", club(names), (60, 20), tally)
  expect squeezed(wall.pick(pair)).contains("{reason}.")
}

test "so are a missing language and someone else's seat" {
  room = room_with(["A: Thai, Urdu", "B: > Urdu", "C: > > Thai", "D: > > Thai"])
  (pair, reason) = each(
    ("B C", "the two have no language to practice together"),
    ("A B", "someone else would lose their seat"),
  )
  expect squeezed(Wall("", room, (60, 20)).pick(pair)).contains("refused because {reason}.")
}

test "a request is dropped for good when one of the two checks out" {
  var wall = Wall(room: club("Ana Al Ben Bo"), has_keys: true)
  is_started = each(false, true)
  if is_started { _ = wall.press(" ") }
  _ = wall.pick("Ana Ben")
  if each(false, true) { _ = wall.press("=") }
  leaver = each("Ana", "Ben")
  _ = wall.toggle(leaver)
  if is_started { _ = wall.press("\r") }
  screen = wall.wait(1m)
  expect screen.contains("The request was dropped because {leaver} left.")
  expect not screen.contains("Next round")
  expect not wall.toggle(leaver).contains(each("dropped", "Next round"))
}

test "a request that's dropped as the arrows appear is explained, whatever the host is doing" {
  var wall = Wall(" ", club("Lee Liz"), (60, 20))
  _ = wall.pick("Lee Liz")
  expect wall.press("*\r\r\rSpanish\r" + each("", "=", "+")).contains("Next round: Lee with Liz")
  expect wall.wait(each(11m, 13m))
    .contains("The request was dropped because a beginner needs a speaker.")
  expect not wall.press("x").contains("dropped")
}

test "a request in the last minute turns the arrows at once, and the round carries on" {
  var wall = two_pairs()
  _ = wall.wait(11m + 30s)
  expect wall.arrows("Ana") == wall.arrows("Bo")
  before = wall.app.evening
  screen = wall.pick("Ana Ben")
  expect wall.arrows("Ana Al") == wall.arrows("Ben Bo") and wall.arrows("Ana") != wall.arrows("Al")
  expect wall.app.evening.room == before.room and screen.contains("Round 1 · 0:30")
  name = each("Ana", "Al", "Ben", "Bo")
  arrow = wall.arrows(name)
  next = wall.wait(30s)
  expect next.contains("Round 2") and place_on_screen(above_desk(next), "]{name}") == arrow
}

test "two pairs whom a request keeps together stay at their tables" {
  var wall = two_pairs()
  _ = wall.wait(11m + 30s)
  expect wall.arrows("Ana Al") == wall.arrows("Bo Ben")
  _ = wall.pick("Ana Ben")
  expect wall.arrows("Ana Ben Al Bo") == "1 1 2 2"
  tables = wall.app.evening.room.tables
  _ = wall.wait(30s)
  expect wall.app.evening.round == 2
  for table in tables {
    expect wall.app.evening.room.table_of(table.members[0])?.number == table.number
  }

  expect wall.seating() == "Al Bo, Ana Ben"
}

test "a request in the last minute leaves an announced pair of others at their table" {
  lines: List<Text> = [
    "Al: English",
    "Bo: English > French",
    "Cy: English > Spanish",
    "Di: Polish > Spanish",
    "Ed: English > Polish",
    "Flo: Spanish > English",
  ]
  var wall = Wall(" >>", room_with(lines), has_keys: true)
  expect wall.app.evening.room.with_host().keys() == [wall.id_of("Ed")]
  expect wall.arrows("Al Bo Cy Di Ed Flo") == "host 1 1 2 2 1"
  _ = wall.pick("Al Flo")
  expect wall.arrows("Al Bo Cy Di Ed Flo") is "1 1 host 2 2 1" | "1 host 1 2 2 1"
}

test "replacing a request in the last minute goes back to the tables from before it" {
  var wall = Wall(" >>", club("Abe Ada Al Ana Bea Ben Bill Bo"), has_keys: true)
  expect wall.arrows("Abe Ada Al Ana") == wall.arrows("Bill Bo Bea Ben")
  _ = wall.pick("Abe Bo")
  expect wall.arrows("Abe Ada Al Ana") == wall.arrows("Bo Bill Bea Ben")
  _ = wall.pick("Al Ben")
  expect wall.arrows("Abe Ada Al Ana") == wall.arrows("Bill Bo Ben Bea")
  expect wall.arrows("Abe Ada Al Ana").words().list().sorted().join(" ") == "1 2 3 4"
}

test "the smallest screen has room for a request, a refusal, a pick, the tables and the help" {
  var wall = Wall(" ", full_room(3, 1, has_long_names: true), (60, 20), has_keys: true)
  wall.app.evening.check_out(wall.id_of("P6 de la Cruz y Fernández."))
  screen = wall.press("=" + down + "&" + down + "&&" + down.repeat(5) + "&")
  expect squeezed(screen).contains(
    each(
      "Round 1",
      "Next round: P0 de la Cruz y Fern… with P1 de la Cruz y Fern…",
      "refused because P6 de la Cruz y Fer… isn't here.",
      "Picked first: P1 de la Cruz y Fernández.",
      "│ [6] P6",
      "Table 1",
      "With the host:",
      "& pair up",
      "escape close",
    )
  )
}
